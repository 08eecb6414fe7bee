# A first forager. The first rule that fits is the one that fires.
if here is home and carrying > 0 then drop
if bumped then move randomly            # or two robots can want one berry forever
if carrying = 3 then move toward home
if here is berry then mark 1, pick      # Tell the team that there were berries here.
if see berry then move toward berry
if here is chalk then mark 0, again     # There are none left, so rub it out.
if see chalk then move toward chalk
if dice > 3 and east is free then move east
always move randomly
