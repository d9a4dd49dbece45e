// What a giraffe does with its day, one tick at a time.
import json { Json }
import ./grove { Grove }
import ./herd { Growth, Member }
import ./neck { Facing, Neck, Place, Stand }
import ./sites { Site }
import ./stands

const stride = 13
const sipping_ticks = 30
const stretching_ticks = 11
const chewing_ticks = 7
const chewing_ticks_a_thorn = 4

// How long a giraffe waits at a lure that has nothing to eat beside it.
pub const full_patience = 105

pub type Ticks = Int where 0 <= it <= 1000

pub type Activity =
  | idle
  | walking(to: Stand)
  | sipping(left: Ticks)
  | stretching(twig: Int, left: Ticks)
  | chewing(left: Ticks)
  | sulking
  | resting

pub Activity is Json

pub data Giraffe {
  member: Member,
  stand: Stand,
  activity: Activity = :idle,
  has_sipped: Bool = false,
  patience: Ticks = full_patience,
  // It missed yesterday's meal.
  is_hungry: Bool = false,
}

pub Giraffe is Json

// What a giraffe knows besides the leaves. `lure` is the place of whatever it craves today.
pub data Outlook { site: Site, lure: Place, growth: Growth }

pub fn Giraffe.neck(self, growth: Growth) -> Neck { @member.neck(growth, @stand) }

// A hungry giraffe won't come to its lure until it has had half a meal.
pub fn Giraffe.is_raiding(self, grove: Grove) -> Bool {
  @is_hungry and grove.meals.of(@member) < @member.meal / 2
}

// Moving a giraffe's lure wins its attention back, though it finishes its mouthful first.
pub fn Giraffe.notice_lure(edit self) {
  @patience = full_patience
  if @activity is :walking(_) | :sipping(_) | :sulking | :resting { @activity = :idle }
}

// The giraffe as it wakes, where it stood at dusk.
pub fn Giraffe.woken(self, was_fed: Bool) -> Giraffe {
  Giraffe { member: @member, stand: @stand, is_hungry: not was_fed }
}

spec fn is_barren(choices: [Stand], grove: Grove, member: Member, growth: Growth) -> Bool {
  every stand in choices { grove.favorite(member, member.neck(growth, stand)) is none }
}

// Returns the index of the twig that it bit, if it did.
pub fn Giraffe.act(edit self, edit grove: Grove, outlook: Outlook) -> Int? {
  claim @member == old @member and @is_hungry == old @is_hungry
  claim if result is none { identical(grove, old grove) }

  // It bites only from where it stands, only its favorite, and only while it has room.
  claim if result is not none {
    @stand == old @stand
      and result == (old grove).favorite(@member, @neck(outlook.growth))
      and not (old grove).is_fed(@member)
      and grove.meals.of(@member) == (old grove).meals.of(@member) + 1
      and grove.meals.total() == (old grove).meals.total() + 1
  }

  // Once it has stretched out to its favorite, it does bite, unless it's full.
  spec reach = (old @member).neck(outlook.growth, old @stand)
  claim if old @activity is :stretching(twig, 0) and (old grove).favorite(@member, reach) == twig {
    result == twig or (old grove).meals.of(@member) >= @member.meal
  }

  // Short of its meal, it starts to sulk only if there's nothing tasty from any stand by its lure,
  // and gives up for the day only if there's nothing from any stand that it would wander to.
  claim if @activity != old @activity and grove.meals.of(@member) < @member.meal {
    match @activity {
      :sulking =>
        is_barren(stands.patch(outlook.site, outlook.lure), grove, @member, outlook.growth)
      :resting => is_barren(stands.everywhere(outlook.site), grove, @member, outlook.growth)
      else => true
    }
  }

  // That bite is all that it does to the grove.
  claim if result is not none {
    grove == (old grove).after_bite(@member, @member.neck(outlook.growth, @stand))
  }

  // It makes no food for a giraffe that had none.
  claim every other: Member {
    every its_neck: Neck {
      if (old grove).favorite(other, its_neck) is none { grove.favorite(other, its_neck) is none }
    }
  }

  claim grove.grown == old grove.grown and grove.digested == old grove.digested

  match @activity {
    :idle | :sulking => @decide(grove, outlook)
    :walking(to) => @walk(to)
    :sipping(0) => (@has_sipped, @activity) = (true, :idle)
    :sipping(left) => @activity = :sipping(left - 1)
    :stretching(twig, 0) => return @snap_at(twig, edit grove, outlook.growth)
    :stretching(twig, left) => @activity = :stretching(twig, left - 1)
    :chewing(0) => @activity = :idle
    :chewing(left) => @activity = :chewing(left - 1)
    :resting => {}
  }

  none
}

// Another giraffe may have taken the leaves, or turned them bitter, while this one was stretching.
fn Giraffe.snap_at(edit self, twig: Int, edit grove: Grove, growth: Growth) -> Int? {
  @activity = :idle
  if grove.is_fed(@member) or grove.favorite(@member, @neck(growth)) != twig { return none }
  @activity = :chewing(chewing_ticks + chewing_ticks_a_thorn * grove.twigs[twig].thorns)
  grove.bite(@member, @neck(growth))
}

fn Giraffe.walk(edit self, to: Stand) {
  gap = to.x - @stand.x
  if gap.abs() <= stride {
    @stand = to
    @activity = :idle
    return
  }

  // It backs up for a short way, and turns round for a long one.
  if gap.abs() > 2 * stands.patch_radius {
    @stand.facing = if gap > 0 { :right } else { :left }
  }

  @stand.x += gap.clamp(-stride, stride)
}

fn Giraffe.decide(edit self, grove: Grove, outlook: Outlook) {
  if @activity == :sulking and @patience > 0 {
    @patience -= 1
    return
  }

  @activity = if grove.is_fed(@member) {
    @on_reaching(stands.in_shade(outlook.site, @member, @stand.x), :resting)
  } else if @is_raiding(grove) or @patience == 0 {
    @browse(stands.everywhere(outlook.site), grove, outlook.growth) else :resting
  } else if not @has_sipped {
    @on_reaching(@sipping_stand(outlook), :sipping(sipping_ticks))
  } else {
    at_lure = Stand { x: outlook.lure, facing: stands.facing_at(outlook.site, outlook.lure) }
    @browse(stands.patch(outlook.site, outlook.lure), grove, outlook.growth)
      else @on_reaching(at_lure, :sulking)
  }
}

// A bite, or a walk toward one, or none if there's nothing to eat from any of the stands.
fn Giraffe.browse(self, choices: [Stand], grove: Grove, growth: Growth) -> Activity? {
  stand = try stands.best(choices, grove, @member, growth, @stand.x)
  twig = try grove.favorite(@member, @member.neck(growth, stand))
  @on_reaching(stand, :stretching(twig, stretching_ticks))
}

fn Giraffe.on_reaching(self, stand: Stand, activity: Activity) -> Activity {
  if @stand == stand { activity } else { :walking(stand) }
}

// It stops short of the lure, so that its lowered head comes down on it.
fn Giraffe.sipping_stand(self, outlook: Outlook) -> Stand {
  facing: Facing = if @stand.x <= outlook.lure { :right } else { :left }
  Stand { x: outlook.lure - facing.sign * @neck(outlook.growth).nearest(), facing }
}
