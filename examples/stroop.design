# Naming the ink color of words, after a short or a long delay.

between instruction: speed, accuracy

within list: animals, tools
within word in list = animals: cat, dog, horse, sheep, mouse, "polar bear"
within word in list = tools: saw, axe, drill, hammer, wrench, chisel
within color: red, green, blue
within delay: short, long

rotate word over color   # a participant sees each word in just one color
blocks by list

at most 2 in a row with same color
at least 2 between trials with same word
never color = red then color = green
