// Plays the guide company's server for one tourist, whose fix wanders, and who asks to hear a
// direction again, misses a turn and looks around a square.
#include <cstdio>
#include <random>

#include "town.hpp"

using namespace walking;

static Route first_route() {
  return Route(
      {
          {place(0, 0), "High Street"},
          {place(0, 150), "the Arcade", Turn::right},
          {place(15, 150), "Mill Lane", Turn::left},
          {place(15, 300), "Castle Hill", Turn::right},
          {place(160, 300), "Gate Walk", Turn::left},
          {place(160, 400)},
      },
      "the castle",
      {
          {"the bank", place(8, 155), 60},  // It's beside two turns, so it's never named.
          {"the stone fountain", place(20, 305), 90},
      });
}

// A real server would ask its router.
static Route route_from(Position walker) {
  return Route({{walker, "Mill Lane"}, {place(15, 400), "Rampart Road", Turn::right}, {place(160, 400)}}, "the castle");
}

static const Story church = {
    place(0, 110),
    40,
    {
        "The church ahead is St. Anne's, founded by the weavers around 1400.",
        "Its tower burned down twice, and each time the town sold the bells to pay for a new one.",
        "The second time, nobody could afford to buy them back, and they now ring in a town forty miles away.",
        "The tower has been silent ever since.",
    },
};

static const TourStop square = {"Market Square", place(80, 400), 40, {"It was laid out in 1250.", "The market is on Fridays."}};

// Stands in for speech synthesis. A new phrase replaces the one that's playing.
struct Earpiece {
  std::optional<Phrase> playing;
  int ends = 0;

  void play(const std::optional<Phrase> &phrase, int second) {
    if (!phrase) return;
    std::printf("%d:%02d  %s%s%s\n", second / 60, second % 60, phrase->interrupts ? "(cutting in) " : "",
                phrase->is_repeat ? "(again) " : "", phrase->text.c_str());
    playing = phrase;
    ends = second + 1 + int(phrase->text.size()) / 14;
  }
};

// The tourist walks to each spot, and stays for a while.
struct Spot { double east, north; int seconds; };
static const Spot spots[] = {{0, 84, 0}, {0, 126, 14}, {0, 150, 0}, {15, 150, 0}, {15, 400, 0},
                             {50, 400, 0}, {80, 435, 90}, {120, 400, 0}, {160, 400, 5}};

int main() {
  Prompter prompter(first_route(), {church}, {square});
  Earpiece earpiece;
  std::mt19937 random(7);
  auto noise = [&] { return double(random() % 41) / 10 - 2; };
  double east = 0, north = 0;
  int second = 0;

  auto tick = [&] {
    second++;
    if (earpiece.playing && second >= earpiece.ends) {
      int64_t id = earpiece.playing->id;
      earpiece.playing.reset();
      earpiece.play(prompter.finished(id), second);
    }

    double stray = second == 20 ? 90 : 0;
    Fix fix = {std::chrono::seconds(second), place(east + noise() + stray, north + noise()), 5};
    Update update = prompter.update(fix);
    earpiece.play(update.phrase, second);
    if (update.needs_route) prompter.follow(route_from(fix.position));
    if (second == 210) earpiece.play(prompter.say_again(fix.time), second);  // A tram has gone by.
  };

  for (const Spot &spot : spots) {
    while (double left = std::hypot(spot.east - east, spot.north - north)) {
      east = left > 1.4 ? east + (spot.east - east) * 1.4 / left : spot.east;
      north = left > 1.4 ? north + (spot.north - north) * 1.4 / left : spot.north;
      tick();
    }
    for (int i = 0; i < spot.seconds; i++) tick();
  }
}
