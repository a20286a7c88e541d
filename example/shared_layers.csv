layer,attachment,event_limit,yearly_cap,share_percent,reinstatement_percent
first,10000000,20000000,30000000,40,100
second,30000000,70000000,70000000,12.5,0
