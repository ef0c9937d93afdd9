"""Runs the commands and the C sample in README.md, as a reader would. Usage: LIBRARY_FOLDER"""
import re
import subprocess
import sys
from pathlib import Path

library = Path(sys.argv[1])


def block(language):
    [text] = re.findall(rf"```{language}\n(.*?)```", Path("README.md").read_text(), re.DOTALL)
    return text


def replaced(source, pattern, text):
    source, count = re.subn(pattern, text, source)
    assert count == 1, pattern
    return source


def run(source):
    flags = ["-O2", "-Wall", "-Wextra", "-Werror", "-pthread", "-iquote", library]
    (library / "sample.c").write_text(source)
    files = [library / "sample.c", library / "libldif.a"]
    subprocess.run(["cc", *flags, *files, "-o", library / "sample"], check=True)
    done = subprocess.run([library / "sample"], capture_output=True, text=True, timeout=60)
    return done.returncode, done.stdout, done.stderr


def change_file(old, new):
    return (
        "version: 1\n\ndn: cn=Lee\\, Ann,dc=example\nchangetype: modify\n"
        f"delete: mail\nmail: {old}@example.com\n-\nadd: mail\nmail: {new}@example.com\n-\n"
    )


# The commands are run as shown, except that dist is kept out of the project.
commands = block("sh").replace(" dist", f" {library}/dist")
done = subprocess.run(["sh", "-ec", commands], check=True, stdout=subprocess.PIPE, text=True)
assert done.stdout.endswith(block("text")), done.stdout

sample = block("c")
success = (0, change_file("old", "new") + change_file("new", "old"), "")
assert (ending := run(sample)) == success, ending

empty = replaced(sample, r'edited\[\] = ".*"', 'edited[] = ""')
refusal = (1, "", "line 1 of the edited copy: the file is empty, so it may not have been saved\n")
assert (ending := run(empty)) == refusal, ending

no_memory = (2, "", "out of memory\n")
assert (ending := run(replaced(sample, "new@", "a" * (4 << 20)))) == no_memory, ending

# Wherever memory runs out, there's either a whole answer or that report.
for source, answer in [(sample, success), (empty, refusal)]:
    endings = {run(replaced(source, "1 << 20", f"1 << {bits}")) for bits in range(0, 21, 2)}
    assert endings == {answer, no_memory}, endings
