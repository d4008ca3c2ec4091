"""Takes a printed plan apart."""
import re


def numbers(line):
    return [int(digits.replace(",", "")) for digits in re.findall(r"\b\d[\d,]*", line)]


def sections_of(plan):
    cells, *others = [section.splitlines() for section in plan.split("\n\n")]
    return cells, {lines[0].split()[0]: lines for lines in others}
