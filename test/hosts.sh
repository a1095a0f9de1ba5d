#!/bin/sh
set -e

# Builds the package for Python, and calls it from there.
rm -rf tmp/hosts  # A wheel's name changes with the code, so an old one would stay beside the new.
stet build --lib python backbone.stet -o tmp/hosts/wheel
python3 -m zipfile -e tmp/hosts/wheel/*.whl tmp/hosts/site-packages
PYTHONPATH=tmp/hosts/site-packages python3 -B -m unittest discover -s hosts/python
