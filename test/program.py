"""Runs the built program for the scripts here. With no #! line, this isn't a test itself."""
import os
import subprocess
import time


def agree(*arguments, exit_codes=(0,)):
    """Returns the finished process, with its stdout and stderr as text."""
    done = subprocess.run([os.environ["PROGRAM"], *arguments], capture_output=True, text=True)
    assert done.returncode in exit_codes, (arguments[:5], done.returncode, done.stderr[:1000])
    return done


def timed(*arguments, exit_codes=(0,)):
    """Does the same, and prints how long it took."""
    start = time.monotonic()
    done = agree(*arguments, exit_codes=exit_codes)
    print(f"{' '.join(arguments[:4])}: {time.monotonic() - start:.2f} s")
    return done
