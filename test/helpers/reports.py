"""Reads a report, without judging it."""
import re


def stacks_in(report):
    return [part for part in report.split("\n\n") if part.startswith("#")]


def layers_in(part):
    return [(name, float(nm)) for name, nm in re.findall(r"^ +\d+ +(\S+) +(\S+) nm ", part, re.M)]


def layer_count(part):
    return int(part.split()[2])
