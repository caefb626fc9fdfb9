fn levels(points: [Level], beats: Size) -> List<Level> {
  List.filled_by(beats, beat_number => level_at(points, beat_number, beats))
}

expect levels([0, 100, 20], 9) == [0, 25, 50, 75, 100, 80, 60, 40, 20]
expect levels([30], 3) == [30, 30, 30]
expect levels([10, 90], 1) == [10]
expect levels([0, 10, 20, 30, 40], 3) == [0, 20, 40]
