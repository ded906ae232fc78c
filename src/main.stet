// turns: a first-come queue for readers and writers, built from file locks.
import ./queue

fn main() {}
