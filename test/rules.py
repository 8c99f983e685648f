#!/usr/bin/env python3
"""Converts a large, messy collection with the built program, $PROGRAM, and checks the rules in
NOTES.md on the files that it saves, using Python's own readers. The argument is how many bookmarks
to make, which has to be many thousands for the hidden tree to show."""
import collections
import csv
import filecmp
import html
import html.parser
import json
import os
import random
import subprocess
import sys
import time

Saved = collections.namedtuple("Saved", "page address date tags")
Filed = collections.namedtuple("Filed", "address date path")

TOPICS = ["code", "food", "R&D", "<art>", "voyagé", 'say"so"', "a/b"]

# Some exporters write titles and notes without escaping them.
MARKUP = ["&lt;/DL&gt;", "<!--", "-->", "<title>", '<a href="https://other.example/">a link</a>',
          '<a href="', "</a>", "<dl>", "</dl>", "<script>"]

# These go against the hidden tree: a topic is put inside one of its own rarer tags, for one.
SAME = {"food": "Cuisine", "a/b": "Cuisine"}
PARENTS = {"code": "code.1", "code.1.0": "code", "cuisine": "food.0.0", "r&d.0.0": "r&d"}
TOP = ["<art>.0", "voyagé.1.0"]
WEAK = ["toread", "voyagé.2"]

TRACKING = ["utm_source=rss", "UTM_Medium=a=b?c", "utm_", "fbclid=AbC", "gclid", "MSCLKID="]


def make_tags(rng):
    """Follows a hidden tree of topics, with the gaps and stray tags of a real collection."""
    topic = rng.choice(TOPICS)
    tags = [topic]
    while len(tags) < 6 and rng.random() < 0.7:
        topic += f".{int(rng.expovariate(0.5))}"
        tags.append(topic)
    tags = [tag for tag in tags if rng.random() < 0.95]
    if rng.random() < 0.2:
        tags.append(rng.choice(["toread", f"stray{rng.randrange(50_000)}"]))
    return [tag.upper() if rng.random() < 0.05 else tag for tag in tags]


def make_collection(count):
    rng = random.Random(1)
    for _ in range(count):
        page = rng.randrange(4 * count)
        site = rng.choice(["https://example.com", "HTTPS://Example.com:443"])
        date = rng.randrange(10**9, 2 * 10**9) if rng.random() < 0.95 else 0
        yield Saved(page, f"{site}/?a&copy={page}", date, make_tags(rng))


def write_html(name, bookmarks):
    with open(name, "w", encoding="utf-8") as file:
        file.write("<DL><p>\n")
        for number, saved in enumerate(bookmarks):
            address, tags = html.escape(saved.address), html.escape(",".join(saved.tags))
            file.write(f'<DT><A HREF="{address}" ADD_DATE="{saved.date}" TAGS="{tags}">')
            file.write(f"A title with {MARKUP[number % len(MARKUP)]} in it</A>\n")
            if number % 3 == 0:
                file.write(f"<DD>A note with {MARKUP[number // 10 % len(MARKUP)]} in it\n")
        file.write("</DL><p>\n")


def write_json(name, bookmarks):
    posts = [
        {
            "href": saved.address,
            "time": time.strftime("%Y-%m-%dT%H:%M:%SZ", time.gmtime(saved.date)),
            "tags": " ".join(saved.tags),
        }
        for saved in bookmarks
    ]
    with open(name, "w", encoding="utf-8") as file:
        json.dump(posts, file)


def hint_lines():
    return [
        f"same: Cuisine, {', '.join(SAME)}\n",
        *(f"nest: {parent}, {tag}\n" for tag, parent in PARENTS.items()),
        f"top: {', '.join(TOP)}\n",
        f"weak: {', '.join(WEAK)}\n",
    ]


class Importer(html.parser.HTMLParser):
    def __init__(self):
        super().__init__()
        self.links, self.path, self.heading, self.in_heading = [], [], "", False

    def handle_starttag(self, tag, attributes):
        values = dict(attributes)
        if tag == "h3":
            self.heading, self.in_heading = "", True
        elif tag == "dl":
            self.path.append(self.heading)
        elif tag == "a":
            self.links.append(Filed(values["href"], values.get("add_date"), tuple(self.path[1:])))

    def handle_endtag(self, tag):
        if tag == "h3":
            self.in_heading = False
        elif tag == "dl":
            self.path.pop()

    def handle_data(self, data):
        if self.in_heading:
            self.heading += data


def convert(*arguments):
    started = time.monotonic()
    run = subprocess.run([os.environ["PROGRAM"], *arguments], capture_output=True, text=True)
    assert run.returncode == 0, run.stderr
    print(f"converted in {time.monotonic() - started:.1f} s")


def read_outputs(name):
    importer = Importer()
    with open(f"{name}.html", encoding="utf-8") as out, open(f"{name}.csv", encoding="utf-8") as lost:
        importer.feed(out.read())
        return importer.links, list(csv.DictReader(lost))


def check_rules(bookmarks, links, rows):
    """Returns each folder's size."""
    copies = collections.defaultdict(list)
    for saved in bookmarks:
        copies[saved.page].append(saved)
    page_at = {saved.address: saved.page for saved in bookmarks}
    assert sorted(page_at[link.address] for link in links) == sorted(copies)

    lost, sizes = [], collections.Counter()
    for link in links:
        own = copies[page_at[link.address]]
        dates = [saved.date for saved in own if saved.date]
        assert link.date == (str(min(dates)) if dates else None), link

        tags = {tag.lower() for saved in own for tag in saved.tags}
        path = () if link.path == ("Unsorted",) else link.path
        names = {name.lower() for name in path}
        assert link.path and len(path) <= 3 and names <= tags, link
        lost += [(tag, " > ".join(link.path), link.address) for tag in tags - names]
        sizes.update(path[:depth] for depth in range(1, len(path) + 1))

    reported = [(row["tag"].lower(), row["folder"], row["address"]) for row in rows]
    assert sorted(reported) == sorted(lost)
    assert min(sizes.values()) >= 3

    return sizes


def check_hints(bookmarks):
    for name, lines in [("hinted", hint_lines()), ("reversed", hint_lines()[::-1])]:
        with open("hints.txt", "w", encoding="utf-8") as file:
            file.writelines(lines)
        convert("export.html", "export.json", "-o", f"{name}.html", "-r", f"{name}.csv",
                "--hints", "hints.txt")
    for kind in ["html", "csv"]:
        assert filecmp.cmp(f"hinted.{kind}", f"reversed.{kind}", shallow=False), kind

    renamed = [
        saved._replace(tags=[SAME.get(tag.lower(), tag) for tag in saved.tags]) for saved in bookmarks
    ]
    links, rows = read_outputs("hinted")
    sizes = check_rules(renamed, links, rows)
    assert {*PARENTS, *TOP, "toread"} <= {path[-1].lower() for path in sizes}

    lost = {(row["address"], row["tag"].lower()) for row in rows}
    for link in links:
        path = [name.lower() for name in link.path]
        assert not set(path[1:]) & {*TOP, *WEAK} and not set(path[:-1]) & set(WEAK), link
        for depth, tag in enumerate(path):
            parent = PARENTS.get(tag)
            if parent in path or (link.address, parent) in lost:
                assert depth > 0 and path[depth - 1] == parent, link


def add_tracking(address, rng):
    start, query = address.split("?")
    parameters = query.split("&")
    for parameter in rng.sample(TRACKING, rng.randrange(4)):
        parameters.insert(rng.randint(0, len(parameters)), parameter)
    return f"{start}?{'&'.join(parameters)}"


def check_tracking(bookmarks):
    """Once it's taken off, tracking has to leave no trace, even where it told repeats apart."""
    rng = random.Random(2)
    tracked = [saved._replace(address=add_tracking(saved.address, rng)) for saved in bookmarks]
    write_html("tracked.html", tracked[::2])
    write_json("tracked.json", tracked[1::2])
    convert("tracked.html", "tracked.json", "-o", "cleaned.html", "-r", "cleaned.csv",
            "--strip-tracking")
    for kind in ["html", "csv"]:
        assert filecmp.cmp(f"cleaned.{kind}", f"out.{kind}", shallow=False), kind


def main():
    bookmarks = list(make_collection(int(sys.argv[1]) if sys.argv[1:] else 100_000))
    write_html("export.html", bookmarks[::2])
    write_json("export.json", bookmarks[1::2])
    convert("export.html", "export.json", "--out", "out.html", "--report", "out.csv")
    sizes = check_rules(bookmarks, *read_outputs("out"))

    # Leaving everything unsorted would keep those rules, so the hidden tree has to be found too.
    for topic in TOPICS:
        assert (topic, f"{topic}.0", f"{topic}.0.0") in sizes, topic

    convert("out.html", "--out", "again.html", "--report", "again.csv")
    with open("out.html", "rb") as first, open("again.html", "rb") as second:
        assert first.read() == second.read(), "converting the output changed it"

    check_hints(bookmarks)
    check_tracking(bookmarks)


main()
