#!/usr/bin/env python3
"""Runs README.md's examples, in order, on a new server."""
import pathlib

from harness import Client, server

page = (pathlib.Path(__file__).resolve().parents[1] / "README.md").read_text(encoding="utf-8")
examples = [block for block in page.split("\n\n") if block.startswith("    > ")]
lines = [line.strip() for example in examples for line in example.splitlines()]
assert lines, "README.md has no examples"

with server():
    client = Client()
    client.send([line[2:] for line in lines if line.startswith("> ")])
    replies = client.finish().splitlines()
    assert replies == [line for line in lines if not line.startswith("> ")], replies
