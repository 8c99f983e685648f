# My corrections
same: Code, programming, coding
nest: coding, python, django
top: bread
weak: toread, vidoe
