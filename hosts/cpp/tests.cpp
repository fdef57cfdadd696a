// Tests what only a C++ caller can: that values and errors cross over intact, and threads.
#include <atomic>
#include <cstdio>
#include <cstdlib>
#include <random>
#include <set>
#include <thread>

#include "town.hpp"

using namespace walking;

#define EXPECT(condition) ((condition) ? void() : fail(__LINE__, #condition))

static void fail(int line, const char *condition) {
  std::fprintf(stderr, "tests.cpp:%d: failed: %s\n", line, condition);
  std::exit(1);
}

// Returns the message of the Error that `call` throws.
template <class Error, class Call> static std::string thrown(Call call) {
  try {
    call();
  } catch (const Error &error) {
    return error.what();
  }
  return "";
}

static Fix fix(int second, double east, double north) { return {std::chrono::seconds(second), place(east, north), 5}; }

static Route corner() {
  return Route({{place(0, 0), "High Street"}, {place(0, 200), "Ovocný trh", Turn::right}, {place(100, 200)}}, "the castle",
               {{"the café", place(5, 195), 40, 180}, {"the bank", place(5, 205), 90, 0}});
}

// Walks corner() at a meter a second, and hears each phrase out at once.
static std::vector<Phrase> walk(Prompter &prompter) {
  std::vector<Phrase> heard;
  for (int second = 0; second <= 300; second++) {
    auto phrase = prompter.update(fix(second, std::max(second - 200, 0), std::min(second, 200))).phrase;
    for (; phrase; phrase = prompter.finished(phrase->id)) heard.push_back(*phrase);
  }
  return heard;
}

static void a_walk_is_guided() {
  Prompter prompter(corner(), {{place(0, 60), 20, {"One.", "Two."}}});
  auto heard = walk(prompter);
  EXPECT(heard.size() == 6);
  EXPECT(heard[0].text == "Head north on High Street." && !heard[0].turn_at && !heard[0].line);
  EXPECT(heard[2].text == "Two." && heard[2].topic == Topic::story && heard[2].line->sentence == 1);
  EXPECT(heard[3].text == "In 70 meters, turn right onto Ovocný trh." && heard[3].turn_at == 200);
  EXPECT(heard[4].text == "At the café, turn right onto Ovocný trh.");
  EXPECT(heard[5].text == "You have arrived at the castle." && heard[5].topic == Topic::arrival);
  EXPECT(prompter.progress() == 285 && prompter.update(fix(301, 100, 200)).standing == Standing::arrived);
}

static void a_stop_is_visited() {
  const std::vector<TourStop> stops = {{"the green", place(300, 0), 10}, {"Staroměstské", place(0, 200), 40, {"One.", "Two."}}};
  Prompter prompter(corner(), {{place(0, 60), 20, {"Look."}}}, stops);
  auto heard = walk(prompter);
  EXPECT(heard.size() == 9 && heard[1].topic == Topic::story && !heard[1].stop_line);
  EXPECT(heard[3].text == "This is Staroměstské. When you're ready, leave by Ovocný trh, heading east.");
  EXPECT(heard[4].text == "One." && heard[4].topic == Topic::stop && !heard[4].line);
  EXPECT(heard[4].stop_line->stop == 1 && heard[4].stop_line->sentence == 0);
  EXPECT(heard[7].text == "Head east on Ovocný trh." && !prompter.visited_stop());

  Prompter visitor(corner(), {}, stops);
  for (int second = 0; second < 170; second++) (void)visitor.update(fix(second, 0, second));
  EXPECT(visitor.update(fix(170, 0, 170)).standing == Standing::visiting && visitor.visited_stop() == 1);
}

static void a_press_gets_a_repeat() {
  using std::chrono::seconds;
  Prompter prompter(corner());
  for (int second = 0; second <= 136; second++) (void)prompter.update(fix(second, 0, second));
  EXPECT(!prompter.say_again(seconds(136)));

  auto repeat = prompter.say_again(seconds(140));
  EXPECT(repeat && repeat->is_repeat && repeat->topic == Topic::directions && repeat->turn_at == 200);
  EXPECT(repeat->text == "In 60 meters, turn right onto Ovocný trh." && !prompter.finished(repeat->id));

  repeat = prompter.say_again(std::chrono::milliseconds::max());
  EXPECT(repeat && repeat->text == "Head north on High Street, then east on Ovocný trh." && !repeat->interrupts);

  Prompter unpressed(corner());
  for (const Phrase &phrase : walk(unpressed)) EXPECT(!phrase.is_repeat);
}

static void a_junction_rules_out_a_landmark() {
  Route route({{place(0, 0)}, {place(0, 170), "", {}, true}, {place(0, 200), "", Turn::right}, {place(100, 200)}}, "",
              {{"the café", place(5, 195), 40}});
  Prompter prompter(route);
  EXPECT(walk(prompter)[2].text == "In 20 meters, turn right.");
}

static void a_wrong_turn_gets_a_new_route() {
  Prompter prompter(corner());
  int second = 0;
  while (second < 300 && !prompter.update(fix(second, 0, second)).needs_route) second++;
  EXPECT(second == 236);

  prompter.follow(Route({{place(0, 236), "Quay"}, {place(0, 400)}}, ""));
  Update update = prompter.update(fix(245, 0, 245));
  EXPECT(update.standing == Standing::on_route && update.phrase->text == "Head north on Quay.");
  EXPECT(update.phrase->interrupts);
}

static void bad_input_throws_and_the_walk_goes_on() {
  Prompter prompter(corner());
  std::vector<Waypoint> line = {{place(0, 0)}, {place(0, 9)}};
  EXPECT(thrown<Refused>([] { Route({}, ""); }) == "a route needs two waypoints");
  EXPECT(thrown<Refused>([] { Route({{place(0, 0)}, {{91, 0}}}, ""); }) == "bad waypoint 1");
  EXPECT(thrown<Refused>([&] { Route(line, "", {{"", place(0, 0), 9}}); }) == "bad landmark 0");
  EXPECT(thrown<Refused>([] { Prompter(corner(), {{place(0, 0), 9, {}}}); }) == "bad story 0");
  EXPECT(thrown<Refused>([] { Prompter(corner(), {}, {{"A", place(0, 0), 40}, {"B", place(70, 0), 40}}); }) == "bad stop 1");
  EXPECT(thrown<Refused>([&] { (void)prompter.update({{}, {NAN, 0}, 5}); }) == "bad position");
  EXPECT(thrown<Refused>([&] { (void)prompter.update({{}, place(0, 0), -1}); }) == "bad accuracy");
  EXPECT(thrown<Refused>([&] { (void)prompter.update({std::chrono::milliseconds::max(), place(0, 0), 5}); }) == "bad time");
  EXPECT(thrown<Stopped>([&] { prompter.follow(Route(line, "caf\xe9")); }) != "");
  EXPECT(walk(prompter).size() == 4);
}

static void walkers_on_many_threads_share_a_route() {
  const Route route = corner();
  std::atomic<int> guided = 0;
  std::vector<std::thread> threads;
  for (int i = 0; i < 8; i++) {
    threads.emplace_back([&] {
      for (int walker = 0; walker < 50; walker++) {
        Prompter prompter(route);
        auto heard = walk(prompter);
        guided += heard.size() == 4 && heard[2].text == "At the café, turn right onto Ovocný trh.";
      }
    });
  }
  for (auto &thread : threads) thread.join();
  EXPECT(guided == 400);
}

// 100 km, with a waypoint every meter, and a turn, a landmark and a story every 100. The device
// errs as real ones do: it drifts, and is beyond its stated accuracy a third of the time.
static void a_very_long_tour_is_guided_to_its_end(bool keeps_pressing) {
  const int length = 100000;
  auto stairs = [](int along, double east_error = 0, double north_error = 0) {
    int flights = along / 200, rest = along % 200;
    return place(flights * 100 + std::max(rest - 100, 0) + east_error, flights * 100 + std::min(rest, 100) + north_error);
  };

  std::vector<Waypoint> waypoints;
  std::vector<Landmark> landmarks;
  std::vector<Story> stories;
  for (int along = 0; along <= length; along++) {
    waypoints.push_back({stairs(along)});
    if (along % 100 != 0) continue;
    waypoints.back().turn = along % 200 ? Turn::right : Turn::left;
    landmarks.push_back({"the kiosk " + std::to_string(along), stairs(along, 5, 5), 100});
    stories.push_back({stairs(along + 20), 30, {"Look up."}});
  }

  Prompter prompter(Route(waypoints, "", landmarks), stories);
  std::mt19937 random(1);
  std::normal_distribution<double> drift(0, 2.9);
  std::set<int64_t> turns;
  double east_error = 0, north_error = 0;
  Update update = {};
  for (int second = 0; second <= length + 60; second++) {
    east_error = 0.9 * east_error + drift(random);
    north_error = 0.9 * north_error + drift(random);
    update = prompter.update({std::chrono::seconds(second), stairs(std::min(second, length), east_error, north_error), 10});
    EXPECT(!update.needs_route);
    for (auto phrase = update.phrase; phrase; phrase = prompter.finished(phrase->id)) {
      if (phrase->turn_at && *phrase->turn_at > prompter.progress()) turns.insert(*phrase->turn_at);
    }
    if (keeps_pressing) EXPECT(prompter.say_again(std::chrono::seconds(second)));
  }
  EXPECT(update.standing == Standing::arrived && turns.size() == 999);
}

int main() {
  a_walk_is_guided();
  a_stop_is_visited();
  a_press_gets_a_repeat();
  a_junction_rules_out_a_landmark();
  a_wrong_turn_gets_a_new_route();
  bad_input_throws_and_the_walk_goes_on();
  walkers_on_many_threads_share_a_route();
  for (bool keeps_pressing : {false, true}) a_very_long_tour_is_guided_to_its_end(keeps_pressing);
  std::puts("The C++ tests passed.");
}
