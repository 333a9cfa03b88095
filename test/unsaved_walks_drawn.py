#!/usr/bin/env python3
# Steps in three tabs, drawn at random. There are two of these scripts, to keep each under a minute.
from support.drawn_steps import session
from support.tabs import run_cases

run_cases(session(2), session(3))
