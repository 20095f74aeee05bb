case repair
out Dam Crossing 1      # the first of the two lines between them
power Mill -100         # while the mill draws more

case storm
out Market Shore

case tie
out Market Shore
in Works Harbor 0.1 80  # a new line, with its reactance and rating
