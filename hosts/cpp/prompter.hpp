// The prompter for C++17: owning types and exceptions over the generated prompter.h, whose comments
// describe each field. It has no logic of its own.
//
// Any number of threads may read one Route. A Prompter is used by one thread at a time.
#pragma once

#include <chrono>
#include <cstdint>
#include <memory>
#include <optional>
#include <stdexcept>
#include <string>
#include <vector>

// Without this, GCC warns about every class that holds one of the library's types.
#ifndef STET_HIDES_NOTHING
#define STET_HIDES_NOTHING
#endif
#include "prompter.h"

namespace walking {

using Position = prompter_Position;  // {latitude, longitude}, in degrees
using Line = prompter_Line;          // {story, sentence}
using StopLine = prompter_StopLine;  // {stop, sentence}

enum class Turn : uint8_t {
  straight_on = prompter_Turn_straight_on,
  bear_left = prompter_Turn_bear_left,
  left = prompter_Turn_left,
  sharp_left = prompter_Turn_sharp_left,
  bear_right = prompter_Turn_bear_right,
  right = prompter_Turn_right,
  sharp_right = prompter_Turn_sharp_right,
  around = prompter_Turn_around,
};

enum class Standing : uint8_t {
  on_route = prompter_Standing_on_route,
  unsure = prompter_Standing_unsure,
  off_route = prompter_Standing_off_route,
  arrived = prompter_Standing_arrived,
  visiting = prompter_Standing_visiting,
};

enum class Topic : uint8_t {
  directions = prompter_Topic_directions,
  departure = prompter_Topic_departure,
  arrival = prompter_Topic_arrival,
  story = prompter_Topic_story,
  stop = prompter_Topic_stop,
};

struct Waypoint {
  Position position;
  std::string street = {};
  std::optional<Turn> turn = {};
  bool is_junction = false;
};

struct Landmark {
  std::string name;
  Position position;
  double visible_range;
  std::optional<double> facing = {};
};

struct Story {
  Position position;
  double radius;
  std::vector<std::string> sentences;
};

// It isn't called Stop, since callers that use this namespace have types of that name.
struct TourStop {
  std::string name;
  Position position;
  double radius;
  std::vector<std::string> sentences = {};
};

struct Fix {
  std::chrono::milliseconds time;
  Position position;
  double accuracy;
};

struct Phrase {
  int64_t id;
  Topic topic;
  std::string text;
  bool interrupts;
  std::optional<int64_t> turn_at;
  std::optional<Line> line;
  std::optional<StopLine> stop_line = {};
  bool is_repeat = false;
};

struct Update {
  Standing standing;
  bool needs_route;
  std::optional<Phrase> phrase;
};

// The library refused an argument, and nothing has changed.
struct Refused : std::invalid_argument {
  using std::invalid_argument::invalid_argument;
};

// A call was stopped, by text that isn't UTF-8, a lack of memory or a bug. The object that it was
// made on is lost, and each later call on that object throws this too.
struct Stopped : std::runtime_error {
  using std::runtime_error::runtime_error;
};

namespace detail {

// A handle and the heap that holds all of its memory, which mustn't move.
template <class Handle> struct Owned {
  prompter_Heap heap = {};
  Handle handle = {};

  Owned() = default;
  Owned(const Owned &) = delete;
  Owned &operator=(const Owned &) = delete;
  ~Owned() { prompter_free_heap(&heap); }
};

inline void check(prompter_TryStatus status) {
  if (status == prompter_HEAP_LOST) throw Stopped("an earlier call was stopped");
  if (status != prompter_RETURNED) throw Stopped(prompter_stopped());
}

inline prompter_Text lend(const std::string &text) { return {text.data(), text.size(), 0}; }

// The list's items are kept in `room`.
inline prompter_TextList lend(const std::vector<std::string> &texts, std::vector<prompter_Text> &room) {
  for (const std::string &text : texts) room.push_back(lend(text));
  return {room.data(), room.size(), 0};
}

// Copies a phrase out of the library, and frees the original.
inline std::optional<Phrase> take(prompter_Heap &heap, prompter_PhraseOrNone &maybe) {
  if (!maybe.is_some) return std::nullopt;
  const prompter_Phrase &raw = maybe.value;
  Phrase phrase{raw.id, Topic(raw.topic), {raw.text.data, raw.text.size}, raw.interrupts, {}, {}};
  if (raw.turn_at.is_some) phrase.turn_at = raw.turn_at.value;
  if (raw.line.is_some) phrase.line = raw.line.value;
  if (raw.stop_line.is_some) phrase.stop_line = raw.stop_line.value;
  phrase.is_repeat = raw.is_repeat;
  check(prompter_try_drop_PhraseOrNone(&heap, &maybe));
  return phrase;
}

inline std::string describe(const prompter_BadRoute &problem) {
  if (problem.kind == prompter_BadRoute_too_few_waypoints) return "a route needs two waypoints";
  if (problem.kind == prompter_BadRoute_bad_waypoint) return "bad waypoint " + std::to_string(problem.bad_waypoint);
  return "bad landmark " + std::to_string(problem.bad_landmark);
}

inline std::string describe(const prompter_BadStopOrBadStory &problem) {
  if (problem.kind == prompter_BadStopOrBadStory_BadStop) return "bad stop " + std::to_string(problem.BadStop.stop);
  return "bad story " + std::to_string(problem.BadStory.story);
}

inline std::string describe(prompter_BadFix problem) {
  if (problem == prompter_BadFix_bad_time) return "bad time";
  return problem == prompter_BadFix_bad_position ? "bad position" : "bad accuracy";
}

}  // namespace detail

class Route {
 public:
  Route(const std::vector<Waypoint> &waypoints, const std::string &destination,
        const std::vector<Landmark> &landmarks = {}) {
    std::vector<prompter_Waypoint> points;
    for (const Waypoint &each : waypoints) {
      prompter_Waypoint &point = points.emplace_back();
      point.position = each.position;
      if (each.turn) point.turn = {true, prompter_Turn(*each.turn)};
      point.street = detail::lend(each.street);
      point.is_junction = each.is_junction;
    }

    std::vector<prompter_Landmark> marks;
    for (const Landmark &each : landmarks) {
      prompter_Landmark &mark = marks.emplace_back();
      mark.name = detail::lend(each.name);
      mark.position = each.position;
      mark.visible_range = each.visible_range;
      if (each.facing) mark.facing = {true, *each.facing};
    }

    prompter_RouteOrBadRoute made;
    detail::check(prompter_try_Route_new(&owned_->heap, {points.data(), points.size()},
                                         {destination.data(), destination.size()},
                                         {marks.data(), marks.size()}, &made));
    if (made.kind == prompter_RouteOrBadRoute_failed) throw Refused(detail::describe(made.failed));
    owned_->handle = made.ok;
  }

 private:
  friend class Prompter;
  using Owned = detail::Owned<prompter_Route>;
  std::unique_ptr<Owned> owned_ = std::make_unique<Owned>();
};

// Guides one walker. It keeps its own copy of the route, the stories and the stops.
class Prompter {
 public:
  explicit Prompter(const Route &route, const std::vector<Story> &stories = {}, const std::vector<TourStop> &stops = {}) {
    std::vector<std::vector<prompter_Text>> texts(stories.size());
    std::vector<prompter_Story> lent(stories.size());
    for (size_t i = 0; i < stories.size(); i++) {
      lent[i].position = stories[i].position;
      lent[i].radius = stories[i].radius;
      lent[i].sentences = detail::lend(stories[i].sentences, texts[i]);
    }

    std::vector<std::vector<prompter_Text>> stop_texts(stops.size());
    std::vector<prompter_Stop> lent_stops(stops.size());
    for (size_t i = 0; i < stops.size(); i++) {
      lent_stops[i].name = detail::lend(stops[i].name);
      lent_stops[i].position = stops[i].position;
      lent_stops[i].radius = stops[i].radius;
      lent_stops[i].sentences = detail::lend(stops[i].sentences, stop_texts[i]);
    }

    prompter_PrompterOrBadStopOrBadStory made;
    detail::check(prompter_try_Prompter_with_stops(&owned_->heap, &route.owned_->handle, {lent.data(), lent.size()},
                                                   {lent_stops.data(), lent_stops.size()}, &made));
    if (made.kind == prompter_PrompterOrBadStopOrBadStory_failed) throw Refused(detail::describe(made.failed));
    owned_->handle = made.ok;
  }

  // Takes the walker's next fix.
  [[nodiscard]] Update update(const Fix &fix) {
    prompter_Fix raw{};
    raw.time_ms = fix.time.count();
    raw.position = fix.position;
    raw.accuracy = fix.accuracy;

    prompter_UpdateOrBadFix result;
    detail::check(prompter_try_Prompter_update(&owned_->heap, &owned_->handle, &raw, &result));
    if (result.kind == prompter_UpdateOrBadFix_failed) throw Refused(detail::describe(result.failed));
    return {Standing(result.ok.standing), result.ok.needs_route, detail::take(owned_->heap, result.ok.phrase)};
  }

  // Reports that a phrase was spoken to its end, and returns the next one, if any.
  [[nodiscard]] std::optional<Phrase> finished(int64_t id) {
    prompter_PhraseOrNone next;
    detail::check(prompter_try_Prompter_finished(&owned_->heap, &owned_->handle, id, &next));
    return detail::take(owned_->heap, next);
  }

  // Reports a press of "say again", at a time on the fixes' clock, and returns the repeat, if any.
  [[nodiscard]] std::optional<Phrase> say_again(std::chrono::milliseconds time) {
    prompter_PhraseOrNone repeat;
    detail::check(prompter_try_Prompter_say_again(&owned_->heap, &owned_->handle, time.count(), &repeat));
    return detail::take(owned_->heap, repeat);
  }

  // Changes to a new route.
  void follow(const Route &route) {
    detail::check(prompter_try_Prompter_follow(&owned_->heap, &owned_->handle, &route.owned_->handle));
  }

  // Returns how many meters of the current route are behind the walker.
  int64_t progress() {
    int64_t meters;
    detail::check(prompter_try_Prompter_progress(&owned_->heap, &owned_->handle, &meters));
    return meters;
  }

  // Returns the stop that's being visited, by its position in the list that was passed in.
  std::optional<int64_t> visited_stop() {
    prompter_IntOrNone stop;
    detail::check(prompter_try_Prompter_visited_stop(&owned_->heap, &owned_->handle, &stop));
    return stop.is_some ? std::optional(stop.value) : std::nullopt;
  }

 private:
  using Owned = detail::Owned<prompter_Prompter>;
  std::unique_ptr<Owned> owned_ = std::make_unique<Owned>();
};

}  // namespace walking
