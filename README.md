# mounts

A kernel table that gives simulated processes separate views of mounted storage, with mounts that spread to peers, flow one way or stay private.
