abandon abide abolish abort abound absorb abuse accent accept access accord accuse ace ache achieve
acquire act adapt add addle address adhere adjust admire adopt adore adorn advance advise affect
affirm afford age agree aid ail aim air alarm alert align allege allow allude ally alter amass amaze
amble ambush amend amount amuse anchor anger angle annex annoy answer appeal appear append applaud
apply appoint approve arc arch argue arm arrange arrest arrive ascend ask aspire assert assess
assign assist assume assure atone attach attack attain attempt attend attract audit avail avenge
avert avoid await awaken award awe axe
baa babble baby back badger baffle bag bail bait bake balance bale balk ban band bandage bang banish
bank bar bare bargain barge bark barter base bash bask baste bat bathe battle bawl bay beach bead
beam beckon bed beep beg behave belch believe bellow belong belt berth betray bicker bid bide bike
bill billow blame blanch blare blast blaze bleach bleat blend bless blind blink blister bloat block
bloom blossom blot bluff blunder blur blurt blush board boast boat bob bode bog boil bolt bomb bond
bone boo book boom boost boot bop border bore borrow boss botch bother bottle bounce bound bow bowl
box brace brag braid braise brake branch brand brave brawl bray breach breathe brew bribe bridge
bridle brief brim bristle broil brood brown browse bruise brush bubble buck buckle bud budge budget
buff bug bulge bully bump bunch bundle bungle bunk bunt buoy burden burn burp burrow bury bus bust
bustle butt butter button buzz
cable cache cackle cage cake call calm camp can cancel cane cap capture care caress carry cart carve
case cash cater caulk cause cave caw cease cede cement center chafe chain chair chalk chance change
chant char charge charm chart chase chat chatter cheat check cheep cheer cherish chew chide chill
chime chip chirp chisel choke chomp chop chuck chuckle chug churn cinch circle cite claim clamp
clang clank clap clash clasp class clatter claw clean clear cleave clench click climb clinch clink
clip cloak clock clog clone close clot clothe cloud clown club cluck clump clutch coach coast coat
coax cobble code coil coin collect collide color comb combine comfort command comment commute
compare compete compile comply compose compute con conceal concern conduct confess confide confirm
confuse connect conquer consent consist console consult consume contain contest convert convey coo
cook cool cope copy cork corner correct cough count couple court cover covet cower crack crackle
cradle craft cram cramp crane crank crash crate crave crawl creak cream crease create credit crest
crimp cringe croak croon crop cross crouch crow crowd crown cruise crumble crumple crunch crush cry
cube cuddle cue cuff cull cup curb curdle cure curl curse curve cycle
dab dabble dam damage damn dampen dance dangle dare darken darn dart dash date daub daunt dawdle
dawn daze dazzle debate decay deceive decide deck declare decline decode deduce deem deepen defeat
defend define defy delay delete delight deliver delve demand denote dent deny depart depend depict
deploy deposit derive descend desert deserve design desire destroy detach detail detain detect
develop devise devote devour dial dice die differ digest dilute dim dine dip direct discuss dish
dislike dismiss display dispute disturb ditch dive divert divide dock dodge doff dole don donate
doodle doom dose dot dote double doubt douse down doze draft drag drain drape drawl dread dream
dredge drench dress dribble drift drill drip drizzle drone drool droop drop drown drug drum dry dub
duck duel dull dump dunk dupe dust dwarf dwindle dye
earn ease ebb echo edge edit educate egg eject eke elapse elbow elect elope elude email embark
embrace emerge employ empty enable enact enclose encode end endow endure enforce engage engrave
engulf enjoy enlarge enlist enrage enrich enroll ensue ensure entail enter entice envy equal equate
erase erect erode err erupt escape escort esteem etch evade even evict evoke evolve exalt examine
exceed excite exclaim exclude excuse execute exert exhale exhaust exhibit exile exist exit expand
expect expire explain explode exploit explore export expose express extend extract exude exult eye
face fade fail faint fake falter fan fancy fare farm fashion fast fasten fathom fatten fault favor
fawn fax faze fear feast feature feign fell fence fend ferry fetch feud fib fiddle fidget field
figure file fill film filter fine finger finish fire firm fish fit fix fizz fizzle flag flail flake
flame flank flap flare flash flatten flatter flaunt flavor flaw flay fleck fleece flex flick flicker
flinch flip flirt flit float flock flog flood floor flop floss flout flow flower flub fluff flunk
flush flutter foam focus fog foil fold follow fool forage force ford forge fork form foster foul
found frame fray free fret fringe frisk frost froth frown fry fudge fuel fumble fume fund furl
furnish furrow fuse fuss
gab gag gain gall gallop gamble gape garden gargle gash gasp gather gauge gawk gaze gear gel gift
giggle gild gird glance glare glaze gleam glean glide glimmer glimpse glint glisten glitter gloat
gloss glow glue gnash gnaw goad gobble golf goof gore gorge gossip gouge govern grab grace grade
graft grant graph grapple grasp grate graze grease greet grieve grill grin grip gripe grit groan
groom groove grope ground group grout growl grumble grunt guard guess guide gulp gum gurgle gush
gust gut guzzle
hack haggle hail halt halve hammer hamper hand handle happen harbor harden harm harness harp harrow
harvest hash hasten hatch hate haul haunt head heal heap heat heave heckle hedge heed heel heft help
hem herald herd hew hex hike hinder hinge hint hire hiss hitch hoard hoax hobble hoe hog hoist
holler hollow hone honk honor hook hoot hop hope host hound house hover howl huddle huff hug hull
hum humble humor hunch hunger hunt hurdle hurl hurry hurtle hush husk hustle hype
ice idle ignite ignore imagine imitate impact impair impart impede imply import impose impress
improve inch incline include indent index induce indulge infect inflate inform inhale inherit inject
injure ink inquire insert insist inspect inspire install insult insure intend invade invent invert
invest invite invoke involve irk iron issue itch
jab jack jail jam jangle jar jeer jerk jest jet jiggle jilt jingle jinx jog join joke jolt jostle
jot joust judge juggle juice jumble jump justify jut
key kick kid kill kindle kiss knead knit knock knot
label labor lace lack ladle lag lament lance land lap lapse lash last latch lather laud laugh launch
layer laze leach leaf leak lean leap learn lease lecture leer lessen letter level levy lick lift
light lighten like liken limit limp line linger link lisp list listen live load loaf loan loathe lob
lobby locate lock lodge log loiter loll long look loom loop loosen loot lop lope lounge love lower
lug lull lumber lump lunch lunge lurch lure lurk
mail maim man manage mangle map mar march mark market marry marvel mash mask mass master mat match
mate matter mature maul measure meddle meld mellow melt menace mend mention meow merge merit mesh
mess mew milk mill mime mince mind mine mingle mint mire mirror miss mist misuse mix moan mob mock
model modify moisten mold molt moo moor mop mope morph motion mount mourn mouth move mow muddle
muffle mug mulch mull mumble munch murder murmur muse muster mutate mute mutter muzzle
nab nag nail name nap narrow near need needle negate neglect neigh nest nestle net nibble nick nip
nod nose notch note notice notify nudge numb number nurse nuzzle
obey object oblige observe obtain occupy offend offer ogle oil oink ooze open operate opine oppose
opt orbit order orient oust outline outlive owe own
pace pack pad paddle page pain paint pair pale palm pamper pan pant parade parch pardon pare park
parry parse part party pass paste pat patch patter pause pave paw pawn peak peal peck pedal peddle
peek peel peep peer peg pelt pen people pepper perch perform perish perk persist peruse pester pet
phase phone phrase pick pickle picture piece pierce pile pilot pin pinch pine ping pipe pit pitch
pity pivot place plague plait plan plane plant plaster plate play plead please pleat pledge plod
plop plot plough plow pluck plug plumb plunder plunge ply poach pocket point poise poison poke
police polish poll ponder pool pop pore portray pose possess post pot pounce pound pour pout powder
power praise prance pray preach precede predict preen prepare present press presume pretend prevent
prey price prick prime print prize probe proceed process prod produce profit promise promote prompt
prop propose prosper protect protest prove provide provoke prowl prune pry publish pucker puff pull
pulse pump punch punish punt purge purify purl purr purse pursue push putt puzzle
quack quaff quake qualify quarrel quarry quash quell quench query queue quibble quicken quilt quip
quiver quote
race rack rage raid rail rain raise rake rally ram ramble range rank rant rap rasp rate ration
rattle ravage rave raze reach react realize ream reap rear reason rebound rebuke recall recede
receive recite reckon recoil record recover recycle redeem reduce reek reel refill refine reflect
reform refresh refund refuse refute regain regard reheat reign rein reject rejoice rejoin relate
relax relay release relent relieve relish relive reload rely remain remark remedy remind remove
rename render renew rent reopen repair repeal repeat repent replace replay reply report request
require rescue resent reserve reside resign resist resolve resort respect respond rest restart
restore result resume retain retire retort retreat retry return reuse rev reveal revel revere
reverse revert review revise revive revoke revolt revolve reward rhyme rib riddle rifle rig rile
rinse riot rip ripen ripple risk rival rivet roam roar roast rob rock roil roll romp roof room roost
root rope rot rotate round rouse rout route rove row rub rue ruffle ruin rule rumble rumple rush
rust rustle
sack sadden saddle sag sail salt salute salvage sample sand sap sate satisfy saunter save savor saw
scald scale scalp scam scamper scan scar scare scatter scent scheme school scoff scold scoop scoot
scorch score scorn scour scout scowl scram scrap scrape scratch scrawl scream screech screen screw
scroll scrub scuff sculpt scurry seal sear search season seat second secure seem seep seethe seize
select sense serve settle sever sew shade shadow shame shape share sharpen shatter shave shear shell
shelter shelve shield shift shim shimmer shine ship shirk shiver shock shoo shop shore shorten shout
shove shovel show shower shred shriek shroud shrug shuck shudder shuffle shun shunt side sidle sift
sigh sight sign signal silence simmer sin singe sip site size sizzle skate sketch skew ski skid skim
skimp skin skip skirt skulk slack slake slam slant slap slash slate sled slice slight slip slither
slog slop slope slosh slot slouch slow slug slumber slump slur slurp smack smart smash smear smell
smelt smile smirk smoke smooth smother smudge smuggle snack snag snake snap snare snarl snatch sneak
sneer sneeze sniff snip snipe snoop snooze snore snort snow snub snuff snuggle soak soap soar sob
soften soil solder solve soothe sop sort sound sour source sow space span spank spar spare spark
sparkle spawn spear specify spell spew spice spike spill spiral splash splay splice splint spoil
sponge spoof spook spool spoon sport spot spout sprain sprawl spray sprint sprout spur spurn spurt
spy square squash squat squawk squeak squeal squeeze squint squirm squirt stab stack staff stage
stagger stain stake stalk stall stammer stamp staple star starch stare start startle starve stash
state station stave stay steady steam steep steer stem step stew stiffen stifle still stir stitch
stock stoke stomp stone stoop stop store storm stow strain strand strap stray streak stream stress
stretch strew strip stripe stroke stroll strum strut stub stud study stuff stumble stump stun stunt
stutter style subdue succeed suck sue suffer sugar suggest suit sulk sum summon sun sup supply
support suppose surf surface surge survey survive suspect suspend sustain swab swallow swamp swap
swarm swat sway sweat sweeten swell swerve swig swill swipe swirl swish switch swivel swoon swoop
table tack tackle tag tail tailor taint talk tally tame tamp tamper tan tangle tap tape taper tar
target tarnish tarry task taste tattle taunt tax team tease teem teeter temper tempt tend tense term
test tether text thank thatch thaw thicken thin thirst thrash thread thresh thrill thrive throb
throng thud thumb thump thunder thwart tick tickle tidy tie tighten tile till tilt time tin tinge
tingle tinker tinkle tint tip tiptoe tire title toast toddle toe toggle toil toll tone tool toot top
topple torch toss total tote totter touch tour tout tow tower toy trace track trade trail train
tramp trample trap trash travel trawl treat trek tremble trend trick trickle trigger trill trim trip
triple troll troop trot trouble trudge trump truss trust try tuck tug tumble tune tunnel turn tussle
tutor twang tweak tweet twine twinkle twirl twist twitch type
unbolt uncoil uncork uncover undress unfold unfurl unhook unify unite unlace unlatch unload unlock
unmask unpack unravel unroll unseat untie unveil update upend upgrade upload uproot urge use usher
usurp utter
vacate vacuum value vanish varnish vary vault veer veil vend vent venture verge verify vest vet veto
vex vibrate vie view violate visit voice void volley vote vouch vow voyage
wad waddle wade waffle waft wag wage wager wail wait waive waken walk wall wallow waltz wander wane
want warble ward warm warn warp wash waste watch water wave waver wax weaken wean weather wed wedge
weed weigh welcome weld wet whack wheel wheeze whet whimper whine whinny whip whir whirl whisk
whisper whistle whiten whittle whoop widen wield wiggle will wilt wince winch wing wink winnow wipe
wire wish wither witness wobble wonder woo word work worm worry worsen worship wound wrap wreak
wreck wrench wrest wrestle wriggle wrinkle writhe wrong
yank yap yawn yearn yell yelp yield yip yodel yoke yowl
zap zip zone zoom
