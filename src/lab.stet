// The safety officer's records.
import json { Json }
import server/store
import ./optics { Rating }
import ./rooms { Room }

// One actual pair.
pub data Goggles is Json { rating: Rating, in_service: Bool }

// Each table's key is a Name.
pub data Lab {
  rooms: store.Table<Text, Room> = store.Table(),
  goggles: store.Table<Text, Goggles> = store.Table(),
}

pub Lab is store.Tables
