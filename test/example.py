#!/usr/bin/env python3
"""Runs the built program on the example well, and reads the chart with a real XML parser."""
import os
import subprocess
import textwrap
from pathlib import Path
from xml.etree import ElementTree

example = Path(__file__).resolve().parent.parent / "example"
command = [os.environ["PROGRAM"], example / "tern-7.las"]
command += ["-s", example / "survey.csv", "-c", example / "team.json"]
readme = (example.parent / "README.md").read_text()

table = subprocess.check_output(command + ["--table"], text=True)
assert textwrap.indent(table, "    ") in readme, table
thicknesses = [line.split()[-1] for line in table.splitlines()[1:]]
assert thicknesses == ["6.41", "3.44", "5.87", "0.81", "0.97", "2.25", "2.42", "22.17"], table

subprocess.check_call(command + ["-o", "chart.svg", "--title", "<Tern> & \x01"])
elements = list(ElementTree.parse("chart.svg").iter())
labels = [element.text for element in elements if element.get("class") == "thickness"]
assert labels[0] == "Total 22.17 m in 7 qualifying layers", labels
assert labels[1:] == [f"{thickness} m" for thickness in thicknesses[:-1]], labels

wrapped = [element for element in elements if element.get("class") == "wrapped"]
assert len(wrapped) == 5, "GR, RT, RHOB and NPHI wrap, and the key has a sample"

command += ["--tops", example / "tops.csv"]
summary = subprocess.check_output(command + ["--zones"], text=True)
assert textwrap.indent(summary, "    ") in readme, summary

chart = ElementTree.fromstring(subprocess.check_output(command))
[drawn] = [group for group in chart.iter() if group.get("class") == "summary"]
cells = [cell for line in summary.splitlines() for cell in line.split(",")[1:] if cell]
assert [element.text for element in drawn if element.text] == cells

etive = subprocess.check_output(command + ["--only", "etive", "--table"], text=True)
assert textwrap.indent(etive, "    ") in readme, etive
