"""Runs the built program for the scripts beside this file."""
import os
import subprocess

LOG_HEADER = "time,serial,stage,station,slot,result,failure_code\n"


def run_report(*arguments):
    """Returns the report. The program has to succeed, within a minute."""
    command = [os.environ["PROGRAM"], *arguments]
    return subprocess.run(command, check=True, stdout=subprocess.PIPE, text=True, timeout=60).stdout


def rows_under(report, title):
    """The lines of this section, from below its column titles as far as any verdict counts."""
    section = next(part for part in report.split("\n\n") if part.startswith(title))
    return section.split("\nVerdicts")[0].splitlines()[2:]
