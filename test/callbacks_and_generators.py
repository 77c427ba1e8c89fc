#!/usr/bin/env python3
"""Runs made-up programs whose collections are changed from callbacks and generators."""
import random

from made_up import (CALLBACKS, FOR_DICTS, FOR_LISTS, GENERATORS, HANDED_OVER, HOMES, Maker, check,
                     seeds)

for seed in seeds():
    rng = random.Random(seed)
    statements = rng.choice([FOR_LISTS + HANDED_OVER, FOR_DICTS])
    check(Maker(rng, rng.choices(HOMES, k=2), statements, CALLBACKS))
    check(Maker(rng, rng.choices(HOMES, k=2), rng.choice([FOR_LISTS, FOR_DICTS]), GENERATORS))
