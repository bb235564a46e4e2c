from_plate,from_wells,to_plate,to_wells
lib1,all,assay1,quadrant A1
lib2,all,assay1,quadrant A2
lib3,all,assay1,quadrant B1
lib4,all,assay1,quadrant B2
trough,A1,assay1,all
lib1,all,assay2,quadrant A1
lib2,all,assay2,quadrant A2
lib3,all,assay2,quadrant B1
lib4,all,assay2,quadrant B2
trough,A1,assay2,all
lib1,B1,assay1,D6
