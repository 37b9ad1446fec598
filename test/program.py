"""Runs the built program, and says where the project's own jobs and artwork are."""
import json
import os
import subprocess

PROJECT = os.path.join(os.path.dirname(os.path.abspath(__file__)), "..")
EXAMPLE_JOB_FILE = f"{PROJECT}/example/job.json"
EXAMPLE_ARTWORK_FILE = f"{PROJECT}/example/sunset.png"
BENCH_JOB_FILE = f"{PROJECT}/bench/job.json"


def read_job(path):
    with open(path) as file:
        return json.load(file)


def write_job(path, job):
    with open(path, "w") as file:
        json.dump(job, file)


def run(job_file, artwork_file, screens, out, *options):
    """Returns the finished process, whatever its exit code."""
    return subprocess.run(
        [os.environ["PROGRAM"], job_file, artwork_file, "--screens", str(screens), "--out", out, *options],
        capture_output=True, encoding="utf-8")


def report_of(*arguments):
    """Returns the report of a `run` that has to succeed."""
    finished = run(*arguments)
    assert finished.returncode == 0, (arguments, finished.returncode, finished.stderr)
    return finished.stdout
