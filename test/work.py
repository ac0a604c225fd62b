#!/usr/bin/env python3
# Checks that each call uses the index, and that groups and fixed text cost little, by counting the
# work of the functions in bench/main.tests. A scan gives the same answers, so no other test would
# notice one. Unlike a time, a count of work doesn't depend on the machine or its load.
#
# Each check yields Ratios, and `main` reports them all. To add one, list it in CHECKS.
import json
import subprocess
import sys
from typing import NamedTuple

SMALL, LARGE = 300, 9600  # Neither is just below a power of two, where an insert is slow.
MAX_GROWTH = 4            # A scan's work would grow about 32 times.
MAX_GROUP_COST = 1.25
MAX_SMUDGE_COST = 4       # Against the same lookup in a map that isn't typed.
MAX_TEXT_COST = 1.25      # Against what the same fixed text costs a map that isn't typed.

EITHER = "each(false, true)"


class Ratio(NamedTuple):
    name: str
    times: float
    limit: float


class Work:
    """Calls a function of bench/main.tests, once for each choice of the arguments that are an
    `each`. Call the result with one choice for each of those, by name, to get that run's work."""

    def __init__(self, function, **arguments):
        line = f"{function}({', '.join(f'{name}: {value}' for name, value in arguments.items())})"
        command = ["stet", "eval", "bench/main.stet", "--cost", "--json", "--for", "5m", line]
        report = json.loads(subprocess.run(command, stdout=subprocess.PIPE, check=True).stdout)
        [result] = report["lines"]
        assert result["is_complete"] and result["cases"], result
        assert all(case["ending"] == "finished" for case in result["cases"]), result

        varied = [name for name, value in arguments.items() if str(value).startswith("each(")]
        self.runs = [(dict(zip(varied, case["choices"])), case["work"]) for case in result["cases"]]

    def __call__(self, **choices):
        wanted = {name: str(choice).lower() for name, choice in choices.items()}  # As Stet prints.
        [work] = [work for chosen, work in self.runs if chosen == wanted]
        return work

    def choices(self, name):
        return list(dict.fromkeys(chosen[name] for chosen, _ in self.runs))


def untyped_work_by_call(count):
    shapes = "each(0..shapes.size)"
    filling = Work("run", shape=shapes, count=count, call="none")
    total = Work("run", shape=shapes, count=count, call="each(Call.all)")
    for shape in total.choices("shape"):
        yield f"shape {shape}, filling per code", filling(shape=shape) / count
        for call in total.choices("call"):
            yield f"shape {shape}, {call}", total(shape=shape, call=call) - filling(shape=shape)


def typed_work_by_call(count):
    filling = Work("run_typed", count=count, call="none")
    total = Work("run_typed", count=count, call="each(TypedCall.all)")
    yield "typed, filling per code", filling() / count
    for call in total.choices("call"):
        yield f"typed, {call}", total(call=call) - filling()


def check_growth():
    """No call takes much more work in a large map than in a small one."""
    for work_by_call in (untyped_work_by_call, typed_work_by_call):
        small, large = dict(work_by_call(SMALL)), dict(work_by_call(LARGE))
        for name in small:
            yield Ratio(f"{name}, large against small", large[name] / small[name], MAX_GROWTH)


def check_change_of_format():
    """The format changes just as the map doubles, so the old segments have longest to do harm."""
    small, large = 512, 16384
    work = Work("fill_in_two_formats", count=f"each({small}, {large})")
    times = (work(count=large) / large) / (work(count=small) / small)
    yield Ratio("two formats, filling per code, large against small", times, MAX_GROWTH)


def check_added_group():
    """Adding a group may take about as long as filling the map did, and mustn't slow a lookup."""
    work = Work("run_with_group", count=LARGE, adds_group=EITHER, looks_up=EITHER)

    def lookups(adds_group):
        without = work(adds_group=adds_group, looks_up=False)
        return work(adds_group=adds_group, looks_up=True) - without

    filling = work(adds_group=False, looks_up=False)
    adding = work(adds_group=True, looks_up=False) - filling
    yield Ratio("adding a group, against filling", adding / filling, MAX_GROUP_COST)

    times = lookups(adds_group=True) / lookups(adds_group=False)
    yield Ratio("a lookup after adding a group, against before", times, MAX_GROUP_COST)


def check_fixed_text():
    """Fixed text slows the filling of a typed map little more than that of an untyped one."""
    for function, argument, choices in [
        ("fill_with_long_text", "is_prefix", EITHER),
        ("fill_with_drawn_text", "seed", "each(0..40)"),
    ]:
        work = Work(function, count=3000, **{argument: choices}, typed=EITHER, has_text=EITHER)

        def slowdown(**case):
            return work(**case, has_text=True) / work(**case, has_text=False)

        for choice in work.choices(argument):
            case = {argument: choice}
            times = slowdown(**case, typed=True) / slowdown(**case, typed=False)
            name = f"{function}, {argument} {choice}, typed slowdown against untyped"
            yield Ratio(name, times, MAX_TEXT_COST)


def check_smudged_text():
    """Marks in fixed text don't make a typed lookup scan the codes once for each position."""
    work = Work("run_with_smudged_text", count=LARGE, typed=EITHER, looks_up=EITHER)

    def lookup(typed):
        return work(typed=typed, looks_up=True) - work(typed=typed, looks_up=False)

    times = lookup(typed=True) / lookup(typed=False)
    yield Ratio("a smudge in fixed text, typed against untyped", times, MAX_SMUDGE_COST)


CHECKS = [
    check_growth,
    check_change_of_format,
    check_added_group,
    check_fixed_text,
    check_smudged_text,
]


def main():
    too_slow = []
    for check in CHECKS:
        for ratio in check():
            line = f"{ratio.name}: {ratio.times:.2f} times, with a limit of {ratio.limit}"
            print(line)
            if ratio.times > ratio.limit:
                too_slow.append(line)
    if too_slow:
        sys.exit("\n".join(["These take too much work:", *too_slow]))


if __name__ == "__main__":
    main()
