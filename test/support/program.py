"""Runs the built program, whose path is in PROGRAM."""
import os
import subprocess

PROGRAM = os.path.abspath(os.environ["PROGRAM"])

# In seconds. No run should take more than a few, so this allows for a far slower computer.
TIME_LIMIT = 60


def run(options, input="", stdout=subprocess.PIPE, **how):
    """`how` goes to subprocess.run. What's printed comes back as text."""
    command = [PROGRAM, *options.split()]
    streams = {"input": input.encode(), "stdout": stdout, "stderr": subprocess.PIPE}
    result = subprocess.run(command, timeout=TIME_LIMIT, **streams, **how)

    # Python's text mode would hide a change of line endings.
    result.stdout, result.stderr = (result.stdout or b"").decode(), result.stderr.decode()
    return result


def plan_for(options, **how):
    """Returns what's printed by a run that has to succeed."""
    result = run(options, **how)
    assert result.returncode == 0, (options, result.stderr)
    return result.stdout
