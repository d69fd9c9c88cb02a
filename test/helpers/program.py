"""Runs the built program, $PROGRAM, and compares all that it answers."""
import json
import os
import subprocess
import tempfile


def run(brief, *options):
    command = [os.environ["PROGRAM"], *options, "-"]
    return subprocess.run(command, input=json.dumps(brief), capture_output=True, text=True)


def run_given(brief, stacks, *options):
    with tempfile.NamedTemporaryFile("w") as file:
        json.dump(stacks, file)
        file.flush()
        return run(brief, "--stacks", file.name, *options)


def expect(ran, exit_code, report):
    assert (ran.returncode, ran.stdout, ran.stderr) == (exit_code, report, ""), ran.stdout + ran.stderr


def expect_refused(ran, message):
    assert (ran.returncode, ran.stdout) == (2, "") and ran.stderr.endswith(f": {message}\n"), ran
