SYSTEM = silicon, run {{=#}}
ENCUT  = {{300..500 by 100}}
SIGMA  = {{0.05, 0.1}}
ISMEAR = 0
@@copy POSCAR
@@copy KPOINTS
@@copy pots/POTCAR
