Sets: Hawks 0, Owls 0
Set 1 is waiting for a lineup from Hawks and Owls
