"""How the scripts run the built program. The options are those of Python's subprocess."""
import os
import subprocess

PROGRAM = os.environ["PROGRAM"]


def attempt(*arguments, input="", text=True, stdout=subprocess.PIPE, **options):
    """Runs a command that may fail, and returns how it ended."""
    streams = {"input": input, "stdout": stdout, "stderr": subprocess.PIPE}
    return subprocess.run([PROGRAM, *arguments], text=text, **streams, **options)


def run(*arguments, **options):
    """Runs a command that has to succeed, and returns what it printed."""
    done = attempt(*arguments, **options)
    assert done.returncode == 0, (done.args, done.returncode, done.stderr)
    return done.stdout


def start(*arguments, stdout=subprocess.DEVNULL):
    """Returns a command that's still running."""
    return subprocess.Popen([PROGRAM, *arguments], stdout=stdout)
