// The check that the tests in C share. Unlike assert, it's never compiled out.
#pragma once
#include <stdio.h>
#include <stdlib.h>

// What the test is doing, for a failure's message.
static char place[100] = "the start";

#define SET_PLACE(...) snprintf(place, sizeof place, __VA_ARGS__)

#define CHECK(condition)                                                             \
  do {                                                                               \
    if (!(condition)) {                                                              \
      fprintf(stderr, "%s:%d, at %s: %s\n", __FILE__, __LINE__, place, #condition);  \
      exit(1);                                                                       \
    }                                                                                \
  } while (0)
