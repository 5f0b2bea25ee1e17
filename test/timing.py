"""A helper for the scripts that compare the speed of two runs."""
import os, subprocess

def cpu_seconds(*args):
    """Runs $PROGRAM, which has to succeed, and returns the processor time that it took."""
    before = sum(os.times()[2:4])
    subprocess.run([os.environ["PROGRAM"], *args], check=True)
    return sum(os.times()[2:4]) - before
