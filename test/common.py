"""What the Python scripts share. The shell scripts copy site.json for themselves."""
import json, os, pathlib, subprocess

DAWN = "2027-01-07T06:30"


def write_site(**changes):
    """Writes site/site.json, which is the site.json beside this file with these fields changed."""
    site = json.loads(pathlib.Path(__file__).with_name("site.json").read_text())
    os.makedirs("site", exist_ok=True)
    pathlib.Path("site/site.json").write_text(json.dumps(site | changes))


def message(who, id, body, headers=""):
    """One message, as an mbox file holds it. Each of the headers ends with a line break."""
    return (f"From {who}@trade.example Thu Jan  7 06:00:00 2027\nFrom: {who}@trade.example\n"
            f"Message-ID: <{id}@trade.example>\n{headers}\n{body}\n")


def run(*arguments, now=DAWN):
    """What the built program prints. It has to succeed."""
    return subprocess.check_output([os.environ["PROGRAM"], "--now", now, *arguments], text=True)
