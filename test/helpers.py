"""What the scripts share. Each runs in an empty folder, which becomes the conference's."""
import csv
import os
import subprocess


def write(name, header, rows):
    with open(name, "w") as file:
        file.writelines(",".join(map(str, row)) + "\n" for row in [[header], *rows])


def saved_rows():
    with open("program.csv") as file:
        return list(csv.DictReader(file))


def run(*options):
    """Runs the built program on this folder."""
    return subprocess.run([os.environ["PROGRAM"], ".", *map(str, options)], capture_output=True, text=True)


def report_of(*options, exit_code=0):
    result = run(*options)
    assert result.returncode == exit_code, (result.returncode, result.stderr)
    return result.stdout
