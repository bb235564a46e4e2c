plate,wells,role,name
lib1,A1,blank,
lib1,A2,bright,
lib1,A3,variant,WT
lib1,B1,variant,A12V
lib1,B2,variant,L45P
lib1,B3,variant,G7S
lib2,A1,blank,
lib2,A2,bright,
lib2,A3,variant,WT
lib2,B1,variant,A12V/L45P
lib2,B2,variant,K9R
lib2,B3,variant,D30N
lib3,A1,blank,
lib3,A2,bright,
lib3,A3,variant,WT
lib3,B1,variant,A12V
lib3,B2,variant,T88I
lib3,B3,variant,W45*
lib4,A1,blank,
lib4,A2,bright,
lib4,A3,variant,WT
lib4,B1,variant,K9R
lib4,B2,variant,F61Y
lib4,B3,variant,S102A
trough,A1,reagent,substrate
