"""Runs, pauses and kills the built program, for the scripts beside this file."""
import contextlib
import os
import signal
import subprocess
import time

PROGRAM = os.environ["PROGRAM"]
POSITION_HEADER = "collar,time,latitude,longitude\n"
ASSIGNMENT_HEADER = "collar,start,expiry,paddock\n"


def read(name):
    with open(name, newline="") as file:
        return file.read()


def write(name, text):
    with open(name, "w") as file:
        file.write(text)


def size(name):
    try:
        return os.path.getsize(name)
    except FileNotFoundError:
        return 0


def run(arguments):
    """Returns the exit code, standard output and standard error."""
    result = subprocess.run([PROGRAM, *arguments], capture_output=True, text=True)
    return result.returncode, result.stdout, result.stderr


@contextlib.contextmanager
def running(arguments):
    """Starts a run, and kills it at the end of the block."""
    with subprocess.Popen([PROGRAM, *arguments], stdout=subprocess.PIPE, stderr=subprocess.PIPE, text=True) as process:
        try:
            yield process
        finally:
            process.kill()


def wait_until(process, is_due):
    """Returns False if the run ends first."""
    while not is_due():
        if process.poll() is not None:
            return False
        time.sleep(0.0001)
    return True


@contextlib.contextmanager
def paused(arguments, is_due):
    """Starts a run, pauses it as soon as that's due, and kills it at the end of the block."""
    with running(arguments) as process:
        assert wait_until(process, is_due), "it ended before it could be paused"
        process.send_signal(signal.SIGSTOP)
        yield process


def finish(process):
    """Lets a paused run go on to its end, and returns what `run` would."""
    process.send_signal(signal.SIGCONT)
    stdout, stderr = process.communicate()
    return process.returncode, stdout, stderr
