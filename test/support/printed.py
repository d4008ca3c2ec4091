"""Takes a printed plan apart."""
import re


def numbers(line):
    return [int(digits.replace(",", "")) for digits in re.findall(r"\b\d[\d,]*", line)]


def sections_of(plan):
    """Returns the rows of the table of cells, and each other section's lines by its first word."""
    cells, *others = [section.splitlines() for section in plan.split("\n\n")]
    return cell_rows(cells), {lines[0].split()[0]: lines for lines in others}


def cell_rows(lines):
    """Returns the number, the count of parts and the machines in each row of the table of cells."""
    rows = [line.replace(",", "").split() for line in lines[2:]]
    return [(int(cell), int(parts), machines) for cell, parts, *machines in rows]
