// The ten mornings of round 1, which were written by hand. Every other round is dealt.
import ./goods { Spot }
import ./mornings { Morning, Rumor, Troubles }
import ./village { Item }

const pell_has_butter = (Item.pell_butter, Spot.kept_by(:pell))
const dunn_has_butter = (Item.dunn_butter, Spot.kept_by(:dunn))
const quill_has_butter = (Item.quill_butter, Spot.kept_by(:quill))
const quill_has_eggs = (Item.quill_eggs, Spot.kept_by(:quill))
const bakery_has_no_eggs = (Item.baker_eggs, Spot.elsewhere)

pub const round_one_mornings: List<Morning> = [
  Morning {
    title: "An Ordinary Day",
    forecast: "Everyone is at home, and Mrs. Pell is thinking about her bowl.",
    hint: "Mrs. Pell lends butter as soon as her bowl is back in her hands.",
    weather: :fair,
    troubles: Troubles { items: [pell_has_butter, dunn_has_butter] },
  },
  Morning {
    title: "Nobody Home",
    forecast: "Mrs. Pell has gone to town, and a goat is minding her garden.",
    hint: "Knock before handing anything over, since a knock fails when nobody is in. Then add a second choice: Farmer Dunn will swap butter for the eggs.",
    weather: :cloudy,
    troubles: Troubles {
      items: [dunn_has_butter, (:goat, :lying(:cottage))],
      absences: [(:pell, :in_town)],
    },
  },
  Morning {
    title: "Wash Day",
    forecast: "The dairy is shut, and Mrs. Pell is up to her elbows in sheets.",
    hint: "Groups can go inside groups. Put the knock in a “Try these” of its own, with “Lend a hand” as its fallback.",
    weather: :windy,
    troubles: Troubles {
      items: [pell_has_butter],
      absences: [(:dunn, :in_town)],
      chores: [(:pell, :laundry)],
    },
  },
  Morning {
    title: "Back at Eight",
    forecast: "Only Farmer Dunn has butter, and he is somewhere in the mist.",
    hint: "If the knock at the dairy fails, he could wait for someone.",
    weather: :misty,
    troubles: Troubles { items: [dunn_has_butter], absences: [(:dunn, :back_at(8 * 60))] },
  },
  Morning {
    title: "The Hens Decline",
    forecast: "The bakery has no eggs to swap, and Mrs. Pell is at her sister’s.",
    hint: "The parson’s hens are laying. Borrow his eggs, and swap those at the dairy.",
    weather: :rosy,
    troubles: Troubles {
      items: [dunn_has_butter, quill_has_eggs, bakery_has_no_eggs],
      absences: [(:pell, :in_town)],
    },
  },
  Morning {
    title: "The Parson’s Goat",
    forecast: "The only butter is the parson’s, and he can think of nothing but his goat.",
    hint: "He’ll have seen the goat if he called at the dairy. Fetch her and hand her over, and only then borrow the butter.",
    weather: :fair,
    troubles: Troubles { items: [quill_has_butter, (:goat, :lying(:dairy))], parson_lost: :goat },
  },
  Morning {
    title: "Market Day",
    forecast: "Farmer Dunn is in town, and Mrs. Pell has taken her butter out with her.",
    hint: "When he knocks, he reads the note on her door. If the knock fails, he can go and find her.",
    weather: :rosy,
    troubles: Troubles {
      items: [pell_has_butter],
      absences: [(:pell, :over_at(:green)), (:dunn, :in_town)],
    },
  },
  Morning {
    title: "Without Spectacles",
    forecast: "The parson has the only butter, but he can’t see to find it.",
    hint: "Ask Farmer Dunn for news, and don’t trust Mrs. Pell’s. “Fetch what was asked for” will do for both goats and spectacles.",
    weather: :cloudy,
    troubles: Troubles {
      items: [quill_has_butter, (:spectacles, :lying(:pond))],
      rumors: [
        Rumor { teller: :pell, kind: :spectacles, place: :green },
        Rumor { teller: :dunn, kind: :spectacles, place: :pond },
      ],
      parson_lost: :spectacles,
    },
  },
  Morning {
    title: "Where’s the Bowl?",
    forecast: "The dairy is shut, and Mrs. Pell’s bowl isn’t in the basket.",
    hint: "The baker remembers where it was left. Ask her for news before setting out, and then he can fetch it.",
    weather: :windy,
    troubles: Troubles {
      items: [pell_has_butter, (:bowl, :lying(:pond))],
      absences: [(:dunn, :in_town)],
      rumors: [Rumor { teller: :baker, kind: :bowl, place: :pond }],
    },
  },
  Morning {
    title: "Everything at Once",
    forecast: "No eggs, no Mrs. Pell, a busy dairy and a parson out hunting for his goat. Also rain.",
    hint: "Help Farmer Dunn and get his news. Knock at the parsonage. If the knock fails, go and find the parson. Fetch his goat and hand her over. Then borrow his eggs and go back to swap them. There’s no time to wait about.",
    weather: :rainy,
    troubles: Troubles {
      items: [dunn_has_butter, quill_has_eggs, bakery_has_no_eggs, (:goat, :lying(:green))],
      absences: [(:pell, :in_town), (:quill, :over_at(:pond))],
      chores: [(:dunn, :cheeses)],
      rumors: [Rumor { teller: :dunn, kind: :goat, place: :green }],
      parson_lost: :goat,
    },
  },
]
