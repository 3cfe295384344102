show(Tuner.new(bin).proposals)
var tuner = Tuner.new(bin); show(tuner.propose(bin, 0.5))
var told = Tuner.new(bin); told.add_bin(bin); show(told.bins().size)
show((Tuner.new(bin).is_settled(), Tuner.new(bin).step(), Tuner.new(bin).longest_tour()))
show((Tuner.new(bin).current() == bin, Tuner.new(bin).visits(bin), Tuner.new(bin).test_visits(bin)))
show(Tuner.new(bin).penalty(bin) else -1.0)
show(Tuner.new(bin).estimates().size)
show(Tuner.new(bin).freeze().log_weights.size)
show(Tuner.new(bin).save().percent_encode())
show(Tuner<Bin>.load([]).visits(bin) catch _ { -1 })
show((level(bin).log_weight(bin), level(bin).sample_weight(bin), level(bin).accepts(bin, bin, 0.5)))
var run = FinalRun.new(level(bin), bin); show((run.propose(bin, 0.5), run.current() == bin))
show(FinalRun.new(level(bin), bin).estimates().size)
show(FinalRun.new(level(bin), bin).save().percent_encode())
show(FinalRun<Bin>.load([]).visits(bin) catch _ { -1 })
show(Pool<Bin>.new([]).visits(bin))
show(Pool.new([FinalRun.new(level(bin), bin)]).estimates().size)
var thinned = Tuner.new(bin); show(thinned.drop_bin(bin))
