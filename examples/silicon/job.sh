#!/bin/sh
cd "$(printf 'run-%04d' "$SLURM_ARRAY_TASK_ID")" && vasp_std
