layer,attachment,event_limit,yearly_cap
first,10000000,20000000,30000000
second,30000000,70000000,70000000
