This is a placeholder. Put your own licensed POTCAR for silicon here before you run VASP.
