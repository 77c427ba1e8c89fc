#!/usr/bin/env python3
"""Runs made-up programs whose lists and dictionaries are in variables, objects and collections."""
import random

from made_up import FOR_DICTS, FOR_LISTS, HOMES, VARIABLE, WITH_SLICES, Maker, check, seeds

for seed in seeds():
    check(Maker(random.Random(seed), [VARIABLE, VARIABLE], FOR_LISTS))
    rng = random.Random(f"anywhere {seed}")
    check(Maker(rng, rng.choices(HOMES, k=2), rng.choice([WITH_SLICES, FOR_DICTS])))
