// What a family needs from a home, and how that changes as the years pass.
import ./blocks { Bedrooms, Home }

const max_people = 6

pub type People = Int where 1 <= it <= max_people

pub data Family {
  name: Text,
  people: People,
  age: Int,  // This is the age of whoever heads the family.
  needs_step_free: Bool = false,
  // What will happen at the turn of the year. The player is told, and so can plan for it.
  outlook: Change? = none,
}

pub table Change | growth: Int | mark: Str | forecast: Str                 | report: Str {
  birth          | 1           | "+1"      | "a baby is due"               | "had a baby"
  partner        | 1           | "+1"      | "a partner is moving in"      | "a partner moved in"
  grandparent    | 1           | "+1▼"     | "a frail parent is moving in" | "a parent moved in"
  leaving        | -1          | "-1"      | "a child is leaving home"     | "a child left home"
  death          | -1          | "-1"      | "one of them is gravely ill"  | "lost a loved one"
  frailty        | 0           | "▼"       | "the stairs will be too much" | "can't climb stairs"
}

pub type Shortfall = too_small | stairs

// Two people can share a bedroom.
pub fn Family.bedrooms_needed(self) -> Bedrooms { (@people + 1) / 2 }

// Says what's wrong with a home for this family, or returns none if it meets their needs.
pub fn Family.shortfall(self, home: Home) -> Shortfall? {
  claim (result is none)
    == (@people <= 2 * home.bedrooms and (home.is_step_free or not @needs_step_free))

  if home.bedrooms < @bedrooms_needed() { return :too_small }
  if @needs_step_free and not home.is_step_free { return :stairs }
  none
}

pub fn Family.can_undergo(self, change: Change) -> Bool {
  match change {
    :birth => @age < 44 and 2 <= @people < max_people
    :partner => @age < 60 and @people == 1
    :grandparent => 44 <= @age < 56 and @people < max_people and not @needs_step_free
    :leaving => @age >= 46 and @people > 2
    :death => @age >= 76 and @people > 1
    :frailty => @age >= 68 and not @needs_step_free
  }
}

// Adds a year to the family's age, and brings about whatever was forecast.
pub fn Family.grow_older(edit self) {
  @age += 1
  change = @outlook.take() else return
  @people = People.of(@people + change.growth) else panic("only a possible change is forecast")
  if change is :grandparent | :frailty { @needs_step_free = true }
}
