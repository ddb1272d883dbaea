
709739535 22625 34 2 10777
