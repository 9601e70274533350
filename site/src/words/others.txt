aback abeam ablaze ably aboard about above abreast abroad abrupt absence absent absurd abut abuts
abuzz acidic acrid across active actual acute adept adieu admit admits ado adrift advice aerial afar
affable afield afire aflame afloat afoot afraid afresh aft after again against agape aghast agile
agility aglow ago agog aha ahead ahem ahoy aimless airless ajar akin alas albeit alga algae algebra
alight alike alive all allot allots almost aloft aloha alone along aloof aloud alpha alpine already
alright also always amen amiable amid amidst amiss amity amok among amongst amply ancient and anew
angelic angrily angst anguish anise annual annul anon another anti antic antics anxiety anxious any
anybody anyhow anymore anyone anytime anyway apace apart apathy apiece apt aptly aqua aquatic arable
arcane ardent ardor are arid arisen arose around arson artful artsy arty ashamed ashen ashore ashy
askew aslant asleep astir astral astray astride astute ate atomic atop attire audible audio aught
aural avian avid avidly avow aware awash away awesome awful awfully awhile awkward awoke awoken awry
axial axis aye ayes azure
bad bade badly baggage bah banal barely barren basal bashful basic basics basis batty beady bearded
beastly beaten became because bedrock bedside bedtime been beeswax befell befit before began beget
begin begins begun behalf beheld behind beige belated beloved below beneath benign bent bereft beset
beside besides best bestow better between beware beyond biased biceps binary bingo bison bitten
bitter bizarre bled blew blindly bliss blithe blitz bloody blown bluish blurry bodily boggy bogus
boldly bonny booty born borne botany both bought bouncy bovine boxy boyhood boyish brash brassy
bravely bravery bravo brawn brazen bred briefly briny briskly brittle broaden broadly broke broken
brought brutal bubbly buffalo built buoyant burial burnt busily but bygone bypass
cacao cacti cactus cagey calcium calf calico calmly calves cam came cams candid canine cannot canny
capable careful cargo cargoes casual catchy catfish catnip cattle catty caught caution central
ceramic certain chalky chaos chaotic chaste cheaply cheddar cheeky cheesy chess chic chiefly child
chili china choosy choppy choral chose chosen chrome chronic circa citrus civic civil clad clammy
clarity classic cleanly cleanse clearly closely clung clutter coastal cobalt cocky coldly colic
comely comical commit commits compact compel complex concise conic conical control coolly copious
cordial corps cosmic costly could courage covert coyly crabby craggy crass crept cress crimson
crises crisis crispy crooked croquet crucial cruelly cruelty crumbly crunchy cryptic cubic cuddly
cuisine cumin cunning curious curtly curvy cushy cutlery cyan cyclic
daffy daily dally dapper dappled darkly darling data datum daytime dead dealt dearly dearth debris
debug deceit decency decent decry deeply deer default defer defers defiant deftly deluxe demur
demure densely despair despite destiny deter deters devious devoid devout dew dicey did digital
dimly dingo dinky dirt dismal dismay distant diverse divine docile dodgy dodo does dogged doing
domino done dopey dormant dormer dormers dorsal dotty doubly dour dowdy downy drank drastic drawn
dreamt dregs dressy drew drily driven droll droopy dross dryly dryness dual dubious ducal dug dully
duly dumpy dun durable during dutiful dwarves dwelt dynamic
each eager eagerly earnest earthen earthly easily east eastern eaten ebony echoes ecology ecru
edible eek eerily either elastic elated elderly eldest elegant elf elfin elite else elusive elves
embed embeds eminent emit emits endless enough entire envious epoxy equally equine equip equips
equity ere ergo erosion errant erratic eternal ethical ethnic ethos evenly ever every evident exact
exactly excel excels except exempt exotic expel expels extinct extol extreme
facial factual faintly fairly fallen fallow falsely fame famed famous far faraway farther fatal
fatigue fatty faulty faux fearful fed feeble feet feisty feral fertile fervent festive feta fetid
feudal fey fez fickle fie fiery fifteen filmy filth finally finely finite firmly first firstly
fiscal fitful fitness flak fled flesh fleshy flew flimsy floppy floral florid floury flowery flown
flung flux focal foliage folksy fondly foolish foot footed footing for foray forbade forbid forbids
fore foreign foreman foremen forever forgave forget forgets forgo forgot forlorn formal former forth
forward fought fragile frankly frantic freedom freely freshen freshly frigid frilly frizz frizzy fro
from frothy froze frozen frugal fruity fully fun fungal fungi fungus furious further furtive fusion
futile fuzz
gaily gallant galore gamma gar garbage garish gassy gaunt gauze gauzy gave gawky gay gee geese
generic genetic genial gently genuine genus ghastly ghostly gilt given glacial gladly glamour glassy
glee gleeful glib global gloom gluey gluten gnarled godly goes goggles going golden golly gone goo
goodbye goodly gooey goose gorse gory gosh got gotten gourmet gout gradual grandly granola graphic
gravely gravity greatly greed grew grime grimly grisly grist grog groggy groovy grotto grown gruel
guile guilt gummy gunk gusto gutsy
had haddock hale half halfway halibut handily hapless happily hardly has haste hastily hateful
hatred haughty have having havoc haywire heady health heard heavily heck hectic held helium helpful
hence her herbal here hereby herein hero heroes heroic heroine hers herself hewn hey heyday hid
hidden hideous highly him himself his hither hmm hoary hockey homage homey honest honesty hooded
hoofed hooray hooves hopeful horned horrid hostile hotly hove how howdy however huffy hugely huh
humane humanly humbly humid hummus humus hung hurrah hygiene hyper
icily icky iffy ilk illegal immense immune inane inbox incense incur incurs indeed indigo indoor
indoors inept inert inertia infer inferno infers info inlaid inland inner insane instead intact
intense interim into invalid inverse inward iodine ionic irate ire ironic italic italics its itself
jaded jagged jasmine jaunty java jazz jazzy jealous jerky jewelry jittery jive jobless jointed
jointly jovial joyful joyous judo jumbo just justly
kaput karate karma keenly ken kept ketchup kin kindly kindred kinetic kinship kith knelt knew knife
knifed knives knobby knotty known koi kosher kudos
laden laid lain lam largely larva larvae lastly lately latent lateral latex latter lavish lawful
lawless leaden leant leapt learnt least led leery leeward leeway lefty legal legally legged leggy
legible legit leisure lengthy lenient lent less lesser lest lethal liable libel liberal lice life
limber limbo limply linear lingo lit lite literal lithe liven livid loamy loath loaves locally
logical lone loony loopy loosely lordly lore lost lotto loudly louse lovable lowland lox loyal lucid
luckily luggage lunar lurid luster lusty lye lymph
macho madden made madly madness magenta magic magical magma magnify main mainly maize majesty malice
mangy manic mankind manly many massive matrix matte mauve max maximum may maybe mayhem mayo meager
meant measles measly media medical meekly men menial mental mere merely merrily met mica mice micro
mid midair midday midst midway might migrate mildew mildly mileage mindful minimal minimum minty
mirage mirth mislaid misled mistook mod modal modern modest molten mono monthly moonlit moose moot
morale morally morbid more morn morose morrow most mostly motley mouse mousy mown much mucky mucus
mundane murk music muslin must mutual myriad myrrh myself
nadir nah naive naked namely nary nasal natal natty natural naught naughty nausea naval nay nearby
nearly neatly neither nervous nervy nether neural neutral never newly news next nib nibs nicely nigh
nightly nil nimbly nippy nix nobly nobody noisily nominal none nonstop nope nor normal north not
notable notably nothing nought now nowhere nth nuclear nuclei nucleus nude nurture
oaken oases oasis oaten oatmeal obese oblique oblong obscure obtuse obvious occur occurs oceanic
oddly odds odious off offal offhand oft often oho ohs okay olden ominous omit omits omitted once
oneself ongoing online only onto onward onwards ooh oomph oops oozy opaque openly optical optimal
opus oral orally orderly oregano organic ornate ornery ouch ought our ours outback outdid outdo
outdone outdoor outer outgrow outlast outran outrun outward outwit over overdo overdue overly
overrun oversee overt oxen oxygen ozone
paid painful pajamas paltry papal papery paprika parity partial partly passive pasty payday peachy
peeve penal pence pending pensive pent pep peppy per perfect perhaps pert pesky pesto petite petrol
phew phobia phony physics pied piety piggy pinky pious pique pithy pitiful pivotal placid plainly
playful pled plenty pliable pliant pliers plumage plunk plywood poetic poetry pointy poky polar
pompous poof poorly popcorn popular porous portly posh postage postal postman potato potent potluck
poultry poverty pox precise prefer prefers prep prepaid prickly prim primal primary prior privacy
private prone pronto propel propels proper prose proudly proven prudent psych psyche public pudgy
pulpy pumice pungent purely purity pus
quantum quartz quasi queasy queer quickly quid quietly quirky quite quiz quizzed quizzes
rabid racy radial radiant radiate radical radii radius ragged rah ran rancid random rang rangy
rapidly rapt rarely raspy rather ratify ratty readily real really rebuilt rebut recent recur recurs
redden reddish redid redo redone refer refers regal remade remit remorse remote renown repaid repel
repels repose reran retail retold retro revenge riches richly rickety ridden ridged rife rightly
rigid risen ritzy robed robotic robust rode rotary rote rotten rotund roughly rubbery rubbish rueful
rugby rugged rummy rural
sacred sadly sadness safely saffron saggy said saintly saline saliva sallow sally same sang sanity
sank sans sappy sarcasm sat saute savory savvy sawdust sawn scanty scarlet scarves scenery scenic
scrappy scrawny scruff scruffy scuba seafood seaman seamen seaside secrecy sedate seemly seen
seismic seldom self selfish selves semi sensory sent sepia serene series serious several sewage sewn
shadowy shaken shall shalt shapely sharply shaven she sheaf sheaves sheep shelf shod shoddy shone
shook shorn shortly shorts should shown shrank shrill shrivel shrunk shyly shyness sicken sickly
silage silent silicon silken silvery similar simile simply since sincere sinful sis sisal sixteen
sizable sketchy skilled skimpy skyward slacken slain slender slept slid slowly slung slunk slushy
slyly smartly smitten smote snide snowman snowmen snuck snugly sober social sodden sodium softly
solace solar sold solely solemn solidly soluble somber some someday somehow someone sonic sorely
sorghum sot sought soulful soundly soupy sourly south soya sparkly spatial species sped spelt spent
spiel spiffy spilt spinal spiny splat spoilt spoken spongy sporty spotty sprang springy sprung spun
spunk squeaky squish staid stamina stank starchy starry stately static staunch stead stealth steely
steeply stellar sterile sternly stiffly stinky stoic stole stolen stolid stood storage stoutly
strata streaky strewn strife stringy strode strove struck strung stubble stubby stucco stuck stumpy
stung stunk stupid stupor stylish suave sublime submit submits subside subtly such suction sudden
suds sudsy suffice sugary sulfur sullen sully sultry sumo sundown sundry sung sunk sunken sunless
sunlit sunup super superb supple supreme surely surpass surreal sushi svelte swagger swam swampy
swank sweetly swept swiftly swine swollen swore sworn swum swung sync syntax syrupy
tacit tactful taken tamely tartly tat tatty taught taupe tautly tawny tearful teary tech tedious
tedium teenage teeth teethe tender tennis tenuous tepid terrify testy than that the thee their
theirs them then thence there thereby thermal these theses thesis theta they thickly thief thieves
thine thinly thirsty this those thou though threw thrice thrift thrifty through thrown thru thrum
thus thwack thy tidal tidily tidings tightly tights timely timid timidly tinfoil tinny tipsy tis
tizzy toasty tobacco today tofu told tomato tonal tonight too took tooth toothed toothy topical
topmost topsoil tore torment torn torpedo torpid torrid totally touchy toughen tourism toward
towards toxic traffic tragic treacle treason trendy trice tripe trite trivia trivial trod trodden
truly tryst tsk tubby tubing tubular tufted tuition tuneful turmoil tut twain twas twice twiggy
twisty typical
ugh ultra umber unable unaided unarmed unaware unbent unborn unbound uncanny unclean unclear uncut
under undergo undid undo undoes undone undue unduly unearth unease uneasy unequal uneven unfair
unfed unfit unhappy unheard unhurt unique unison unity unjust unkempt unkind unknown unless unlike
unlit unlucky unmade unmet unmoved unnamed unpaid unpeg unpin unplug unread unreal unrest unripe
unruly unsafe unsaid unseen unsold unsound unsung unsure untamed untidy until unto untold untried
untrue unused unusual unwary unwell unwise unwound unwrap unzip upbeat upheld uphill upkeep upland
uplift upon upped upper ups upside uptake uptown upward upwards upwind urban urbane urgency urgent
usable useful useless usual usually utmost utterly
vacant vaguely vainly valiant valid valor vapid various vastly veal velvety verbal verdant vermin
vernal versed versus verve very via viable vibrant vicious vigor vim violent viral virtual visible
visibly vital vivid vividly vogue voila vulgar
wakeful wan wanly warfare warily warlike warmly warmth warred warring warty was watery waxen wayside
wayward weakly wealth wearily webbed wee weekly weepy weighty weirdly welfare wend wends went wept
were west western wetland wham wharves what whee when whence where whereas whereby whether whew
which while whilst whimsy whiny whit whiz who whoa whoever wholly whom whoosh whose why wicked
wicker widely wife wiggly wildly willful willowy wintry wisely wishful wistful with within without
wives woeful woke woken wolf wolves woman women won wonky wont wooded wooden woolen woozy wore
workman workmen worldly wormy worn worse worst worth would wove woven wow wowed wows wrath written
wrongly wrote wrought wrung wryly
xenon xylem
yahoo yaws yay yea yeah yearly yeasty yeoman yep yes yet yikes yippee yoga yon yonder yore you your
yours yuck yucky yule yum yup
zag zeal zealous zed zen zeroes zeta zig zilch zippy zonal
