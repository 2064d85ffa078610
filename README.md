# payroll

Corrects a closed payroll after a backdated change. SPEC.md describes it.
