"""Writes storms as CSV and runs the built program on them, for the scripts in this folder."""
import os
import resource
import subprocess
from dataclasses import dataclass


@dataclass
class Run:
    exit_code: int
    stdout: str
    stderr: str
    seconds: float  # of processor time, on all cores together

    def lines(self):
        """Returns the report's lines, with one space between a table's columns."""
        return [" ".join(line.split()) for line in self.stdout.splitlines()]

    def verdict(self):
        """Returns the lines on the fit, with the notes."""
        return self.stdout.split("\n\n")[0]

    def tables(self):
        """Returns each table's rows as lists of cells, without its title or heading."""
        return [[row.split() for row in table.splitlines()[2:]] for table in self.stdout.split("\n\n")[1:]]


def run(text, *options, max_seconds=None, stdout=subprocess.PIPE):
    """Gives the program that text as its records. It's killed after `max_seconds` of processor time."""

    def limit_time():
        resource.setrlimit(resource.RLIMIT_CPU, (max_seconds, max_seconds))

    before = resource.getrusage(resource.RUSAGE_CHILDREN).ru_utime
    ended = subprocess.run(
        [os.environ["PROGRAM"], "-", *options],
        input=text,
        text=True,
        stdout=stdout,
        stderr=subprocess.PIPE,
        preexec_fn=limit_time if max_seconds else None,
    )
    seconds = resource.getrusage(resource.RUSAGE_CHILDREN).ru_utime - before
    return Run(ended.returncode, ended.stdout, ended.stderr, seconds)


def as_csv(storms):
    """Writes a list of `model.Storm`. Their background is left to the options."""
    has_losses = any(storm.loss is not None for storm in storms)
    lines = ["storm,hour,rain,flow" + ",loss" * has_losses]
    for storm in storms:
        for hour, (depth, reading) in enumerate(zip(storm.rain, storm.flow, strict=True)):
            cells = [storm.name, hour, depth, reading] + [storm.loss] * has_losses
            lines.append(",".join("" if cell is None else str(cell) for cell in cells))
    return "\n".join(lines)


def fit(storms, *options, max_seconds=None):
    """Runs the program on those storms, which it has to fit."""
    ended = run(as_csv(storms), *options, max_seconds=max_seconds)
    assert ended.exit_code == 0, f"{options} ended with {ended.exit_code} after {ended.seconds:.1f} s: {ended.stderr}"
    return ended
