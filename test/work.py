#!/usr/bin/env python3
# Checks that each call uses the index, by counting its work in a small map and in a large one. A
# scan gives the same answers, so no other test would notice one. Unlike a time, a count of work
# doesn't depend on the machine or its load.
import json
import subprocess
import sys

SMALL, LARGE = 300, 9600  # Neither is just below a power of two, where an insert is slow.
MAX_GROWTH = 4            # A scan's work would grow about 32 times.
MAX_GROUP_COST = 1.25
MAX_SMUDGE_COST = 4       # Against the same lookup in a map that isn't typed.
MAX_TEXT_COST = 1.25      # Against what the same fixed text costs a map that isn't typed.


def work_of(line):
    """Returns the work of a call into bench/main.tests, by the choices of its `each`, if any."""
    command = ["stet", "eval", "bench/main.stet", "--cost", "--json", "--for", "5m", line]
    report = json.loads(subprocess.run(command, stdout=subprocess.PIPE, check=True).stdout)
    [result] = report["lines"]
    assert result["is_complete"] and result["cases"], result
    assert all(case["ending"] == "finished" for case in result["cases"]), result
    return {tuple(case["choices"]): case["work"] for case in result["cases"]}


def work(count, calls):
    """Returns the work of `run`, by the shape's number and the call, if any."""
    return work_of(f"run(each(0..shapes.size), {count}, {calls})")


def work_by_call(count):
    filling = work(count, "none")
    by_call = {(shape, "filling, per code"): total / count for (shape,), total in filling.items()}
    for (shape, call), total in work(count, "each(Call.all)").items():
        by_call[shape, call] = total - filling[shape,]
    [typed_filling] = work_of(f"run_typed({count}, none)").values()
    by_call["typed", "filling, per code"] = typed_filling / count
    for (call,), total in work_of(f"run_typed({count}, each(TypedCall.all))").items():
        by_call["typed", call] = total - typed_filling
    return by_call


small, large = work_by_call(SMALL), work_by_call(LARGE)
growth = {key: large[key] / small[key] for key in small}
for (shape, call), times in sorted(growth.items()):
    print(f"shape {shape}, {call}: {times:.1f} times the work")

too_slow = [key for key, times in growth.items() if times > MAX_GROWTH]
if too_slow:
    sys.exit(f"work grew more than {MAX_GROWTH} times for {too_slow}")

# The format changes just as the map doubles, so the old segments have the longest time to do harm.
before, after = work_of("fill_in_two_formats(each(512, 16384))").values()
times = after / before / 32
print(f"filling in two formats, per code: {times:.1f} times the work")
if times > MAX_GROWTH:
    sys.exit(f"work grew more than {MAX_GROWTH} times after a change of format")

# Adding a group may take about as long as filling the map did, and mustn't slow down a lookup.
filled, looked_up, added, added_and_looked_up = work_of(
    f"run_with_group({LARGE}, each(false, true), each(false, true))"
).values()
for name, times in [
    ("adding a group, against filling", (added - filled) / filled),
    ("a lookup after adding a group", (added_and_looked_up - added) / (looked_up - filled)),
]:
    print(f"{name}: {times:.2f} times the work")
    if times > MAX_GROUP_COST:
        sys.exit(f"{name}: more than {MAX_GROUP_COST} times the work")


def slowed_by_fixed_text(name, call, choices):
    """Returns the cases where fixed text slows the filling of a typed map too much."""
    works = work_of(f"{call}(3000, {choices}, each(false, true), each(false, true))")
    too_slow = []
    for case in dict.fromkeys(case for case, _, _ in works):
        untyped, typed = (
            works[case, typed, "true"] / works[case, typed, "false"] for typed in ("false", "true")
        )
        print(f"{name} {case}: {typed:.2f} times the work if typed, and {untyped:.2f} if not")
        if typed > MAX_TEXT_COST * untyped:
            too_slow.append(f"{name} {case}")
    return too_slow


too_slow = slowed_by_fixed_text("long text, is_prefix", "fill_with_long_text", "each(false, true)")
too_slow += slowed_by_fixed_text("drawn text, seed", "fill_with_drawn_text", "each(0..40)")
if too_slow:
    sys.exit(f"fixed text slows a typed map far more than an untyped one, for {too_slow}")

untyped, untyped_and_lookup, typed, typed_and_lookup = work_of(
    f"run_with_smudged_text({LARGE}, each(false, true), each(false, true))"
).values()
times = (typed_and_lookup - typed) / (untyped_and_lookup - untyped)
print(f"a smudge in fixed text: {times:.1f} times the work if typed")
if times > MAX_SMUDGE_COST:
    sys.exit(f"a smudge in fixed text: more than {MAX_SMUDGE_COST} times the work if typed")
