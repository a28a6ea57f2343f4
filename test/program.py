"""Runs the built program, $PROGRAM."""
import json
import os
import resource
import subprocess


def run(file, *options):
    command = [os.environ["PROGRAM"], *options]
    return subprocess.run(command, input=json.dumps(file), capture_output=True, text=True)


def run_within(cpu_seconds, file):
    """Runs it, and checks that it took less processor time than this."""
    before = resource.getrusage(resource.RUSAGE_CHILDREN).ru_utime
    result = run(file)
    seconds = resource.getrusage(resource.RUSAGE_CHILDREN).ru_utime - before
    assert seconds < cpu_seconds, f"it took {seconds:.0f} s"
    return result
