plate,wells,loaded
lib1,6,
lib2,6,
lib3,6,
lib4,6,
trough,6,
assay1,24,
assay2,24,
