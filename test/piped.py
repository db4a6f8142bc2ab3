"""Helpers for the scripts that pipe lines into the built program."""
import os, resource, subprocess


def run(lines, stdout=subprocess.PIPE):
    """Returns what the lines print. None of them may be refused."""
    script = "\n".join(lines).encode()
    return subprocess.run([os.environ["PROGRAM"]], input=script, stdout=stdout, check=True).stdout


def timed_run(lines, stdout=subprocess.PIPE):
    """Also returns the processor time, which a busy machine doesn't add much to."""
    before = resource.getrusage(resource.RUSAGE_CHILDREN)
    output = run(lines, stdout)
    after = resource.getrusage(resource.RUSAGE_CHILDREN)
    return output, after.ru_utime + after.ru_stime - before.ru_utime - before.ru_stime
