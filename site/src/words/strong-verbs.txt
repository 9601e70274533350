arise awake
bear beat become befall behold bend bet bind bite bleed blow break breed bring build burst buy
cast catch choose cling come cost creep cut
deal dig draw drink drive dwell
eat
fall feed feel fight find flee fling fly foresee forgive forsake freeze
get give grind grow
hang hear hide hit hold hurt
keep kneel know
lay lead leave lend let lie lose
make mean meet mislay mislead mistake
overeat
pay put
quit
read rebuild redraw remake rend repay reread resell retake retell rethink rewind rewrite rid ride
ring rise run
say see seek sell send set shake shed shoe shoot shrink shut sing sink sit slay sleep slide sling
slink slit smite speak speed spend spin spit split spread spring stand steal stick sting stink
stride strike string strive swear sweep swim swing
take teach tear tell think throw thrust tread
unwind uphold
wake wear weave weep win wind wring write
