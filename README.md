# Excavation Layer Browser

A full-screen terminal program for browsing an excavation's recorded layers.

    stet build
    tmp/main FOLDER

FOLDER holds contexts.csv, with the columns `context`, `trench`, `type` and `description`.
It also holds relations.csv, with the columns `upper` and `lower`.
It may hold finds.csv, with the columns `find`, `context`, `kind`, `from`, `to` and `description`.
