# Excavation Layer Browser

A full-screen terminal program for browsing an excavation's recorded layers.

    stet build
    tmp/main FOLDER

FOLDER holds contexts.csv, with the columns `context`, `trench`, `type` and `description`.
It also holds relations.csv, with the columns `upper` and `lower`.
