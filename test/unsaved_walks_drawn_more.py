#!/usr/bin/env python3
# The same as unsaved_walks_drawn.py, with other seeds.
from support.drawn_steps import session
from support.tabs import run_cases

run_cases(session(4), session(5))
