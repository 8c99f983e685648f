# My corrections
same: JavaScript, js
nest: programming, python
weak: funny
