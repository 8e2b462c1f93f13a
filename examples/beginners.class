# Week 1
circle left
forward and back
dosado
swing
allemande left
right and left grand
promenade a quarter
promenade halfway
promenade three quarters
promenade all the way

# Week 2
heads lead right
sides lead right
circle to a line
pass thru
right and left thru
followers chain
four followers chain

# Week 3
heads square thru
sides square thru
square thru three
slide thru
bend the line
trade by
