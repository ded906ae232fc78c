# turns

Wraps commands in a first-come queue built from file locks, so that a steady stream of readers can't
shut out a writer.
