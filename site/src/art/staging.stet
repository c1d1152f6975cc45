// How each event is acted, and how close the camera stands.
import ../rules/events { Event, Folly }
import ../rules/village { Item }
import ./people { Mood, Pose }

pub type Shot = wide | medium | close

// The object that an event is about is shown in the hands of whoever ends up with it.
pub data Staging {
  pose: Pose = :standing,
  mood: Mood = :glad,
  host_pose: Pose = :standing,
  host_mood: Mood = :glad,
  shot: Shot = :medium,
  prop: Item? = none,
}

pub fn staging_of(event: Event) -> Staging {
  claim (result.shot == :close) == event.is_close_up()

  match event {
    :set_off => Staging { host_pose: :knocking }
    :walked | :walked_back | :followed_lead(_, _) => Staging { pose: :walking, shot: :wide }
    :picked_up(item) | :borrowed(_, item) | :swapped(item) => Staging {
      pose: :offering,
      prop: item,
    }
    :has_already(item) => Staging { pose: :offering, prop: item, shot: :close }
    :not_there(_) => Staging { pose: :shrugging, mood: :puzzled }
    :no_idea(_) | :nothing_requested | :has_none(_) => Staging {
      pose: :shrugging,
      mood: :puzzled,
      shot: :close,
    }
    :no_help_needed => Staging { pose: :cheering, shot: :close }
    :shrugged => Staging { pose: :shrugging, shot: :close }
    :greeted(_, none) => Staging { pose: :knocking }
    :greeted(_, some(_)) => Staging { pose: :knocking, host_mood: :blank }
    :too_busy(_, _) => Staging { mood: :blank, host_pose: :offering, host_mood: :cross }
    :refused(_, _) => Staging { mood: :puzzled, host_pose: :knocking, host_mood: :cross }
    :read_note(_) => Staging { pose: :knocking, mood: :blank }
    :waited(_, _) => Staging { mood: :blank, shot: :wide }
    :came_home(_) => Staging { mood: :blank, host_mood: :puzzled }
    :helped(_) => Staging { pose: :offering, host_pose: :cheering }
    :heard_rumor(_, _) => Staging { mood: :puzzled, host_pose: :knocking }
    :no_news(_) | :none_to_spare(_, _) => Staging {
      mood: :blank,
      host_pose: :shrugging,
      host_mood: :blank,
    }
    :no_swap(_, item) => Staging { pose: :offering, prop: item, host_mood: :cross }
    :returned(_, item) | :delivered(item) => Staging { host_pose: :offering, prop: item }
    :baked => Staging { pose: :cheering, host_pose: :offering }
    :empty_handed => Staging { pose: :shrugging, host_mood: :cross }
    :out_of_time => Staging { mood: :puzzled, host_mood: :blank }
    :absurd(folly, _) => folly_staging(folly)
  }
}

// Pim is never happier than when he's being absurd.
fn folly_staging(folly: Folly) -> Staging {
  match folly {
    :walked_in_circle => Staging { pose: :cheering, host_mood: :puzzled }
    :knocked_outdoors => Staging { pose: :knocking, host_mood: :puzzled }
    :watched_chore(_) => Staging { host_pose: :offering, host_mood: :cross }
    :asked_fixture_for(_) | :asked_fixture_for_news => Staging { pose: :offering }
    :asked_baker_for_butter | :kept_butter => Staging { host_pose: :cheering, host_mood: :cross }
    :haggled_with_fixture(item) | :gave_to_fixture(item) | :gave_to_goat(item) => Staging {
      pose: :offering,
      prop: item,
    }
    :gave_away(_, item) => Staging { host_pose: :offering, host_mood: :puzzled, prop: item }
    :gave_instead_of_swapping(item) => Staging { host_pose: :offering, prop: item }
    :too_much_butter(item) => Staging { pose: :shrugging, host_mood: :puzzled, prop: item }
    :goat_ate_butter => Staging { pose: :walking, host_mood: :puzzled }
    :stranded(_) => Staging { mood: :blank, host_pose: :shrugging, host_mood: :puzzled }
  }
}
