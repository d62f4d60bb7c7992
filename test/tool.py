# Runs the built program, for the Python scripts in this folder.
import os, subprocess


def run(*arguments, block=None, text=True):
    return subprocess.run([os.environ["PROGRAM"], *arguments], input=block, capture_output=True, text=text)


# Returns what a command prints. It has to succeed.
def fossil(*arguments, block=None, text=True):
    answer = run(*arguments, block=block, text=text)
    assert answer.returncode == 0, (arguments, answer.stderr)
    return answer.stdout
