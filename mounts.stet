// A table that gives simulated processes separate views of mounted storage.

pub module
