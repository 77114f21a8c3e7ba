#!/usr/bin/env python3
"""Replays the built program's change files on ElementTree's own trees, as README.md describes them.

Nothing here comes from the program, so this also checks its loading and the file that it saves.
"""
import copy
import json
import os
import random
import subprocess
from pathlib import Path
from xml.etree import ElementTree

NAMES = ["a", "b", "{urn:1}a"]
ATTRIBUTES = ["id", "name", "{urn:1}id"]
VALUES = ["", "1", "2", "3", " ", "é <\"&\\"]
IGNORES = ["r/b", "a/a", "b/{urn:1}a", 'a/b[@id="1"]', "a/@id", "b/@name"]
rng, ignoring = random.Random(1), random.Random(2)


def new_element():
    element = ElementTree.Element(rng.choice(NAMES))
    for _ in range(2):
        edit(element)
    return element


def edit(element):
    name, value = rng.choice(ATTRIBUTES), rng.choice(VALUES)
    match rng.randrange(5):
        case 0:
            element.tag = rng.choice(NAMES)
        case 1:
            element.text = value
        case 2:
            element.tail = value
        case 3:
            element.attrib.pop(name, None)
        case 4:
            element.set(name, value)


def put_somewhere(root, element):
    parent = rng.choice(list(root.iter()))
    parent.insert(rng.randint(0, len(parent)), element)


def change_something(root):
    parent, child = rng.choice([(parent, child) for parent in root.iter() for child in parent])
    match rng.choice(["edit", "add", "copy", "move", "remove"]):
        case "edit":
            edit(child)
        case "add":
            put_somewhere(root, new_element())
        case "copy":
            put_somewhere(root, copy.deepcopy(child))
        case "move":
            parent.remove(child)
            put_somewhere(root, child)
        case "remove" if len(root) > 1 or parent is not root:
            parent.remove(child)


def update(element, change):
    part, was, now = change["part"], change.get("from"), change.get("to")
    if isinstance(part, dict):
        assert element.attrib.pop(part["attribute"], None) == was
        if now is not None:
            element.set(part["attribute"], now)
    else:
        field = "tag" if part == "name" else part
        assert (getattr(element, field) or "") == was
        setattr(element, field, now)


def replay(root, changes):
    elements = list(root.iter())
    parents = {child: parent for parent in elements for child in parent}
    for change in changes:
        if change["op"] == "add":
            assert change["element"] == len(elements)
            content = change["content"]
            elements.append(ElementTree.Element(content["name"], content["attributes"]))
            elements[-1].text, elements[-1].tail = content["text"], content["tail"]
        elif change["op"] == "update":
            update(elements[change["element"]], change)
        else:
            element = elements[change["element"]]
            parents.pop(element).remove(element)

    for change in sorted((c for c in changes if "position" in c), key=lambda c: c["position"]):
        parent = elements[change["parent"]]
        assert change["position"] <= len(parent)
        parent.insert(change["position"], elements[change["element"]])
    return root


def as_value(element):
    children = [as_value(child) for child in element]
    return element.tag, element.attrib, element.text or "", element.tail or "", children


def read(name):
    return ElementTree.parse(name).getroot()


for _ in range(60):
    tree = ElementTree.Element("r")
    for _ in range(rng.randint(1, 25)):
        put_somewhere(tree, new_element())
    Path("old").write_bytes(ElementTree.tostring(tree))
    for _ in range(rng.randrange(8)):
        change_something(tree)
    Path("new").write_bytes(ElementTree.tostring(tree))

    expected = as_value(read("new"))
    for options in [], [f"--ignore={field}" for field in ignoring.sample(IGNORES, 2)]:
        command = [os.environ["PROGRAM"], "diff", "old", "new", "--changes", "list", *options]
        diff = subprocess.run(command, capture_output=True, text=True)
        case = f"{options}\n{Path('old').read_text()}\n{Path('new').read_text()}\n{diff.stdout}{diff.stderr}"
        assert diff.returncode == (0 if as_value(read("old")) == expected else 1), case
        changes = [json.loads(line) for line in Path("list").read_bytes().splitlines()]
        assert as_value(replay(read("old"), changes)) == expected, case
