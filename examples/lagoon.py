"""Lagoon: a projection in which each visitor leaves ripples. It has three leaks."""
import random
import time
from collections import deque

import pygame
from sensors import doorway

WIDTH, HEIGHT = 1920, 1080


class Ripple:
    def __init__(self, x, y):
        self.x, self.y, self.radius = x, y, 1

    def draw(self, screen):
        self.radius += 1
        pygame.draw.circle(screen, "white", (self.x, self.y), self.radius, 1)


class Lagoon:
    def __init__(self):
        self.ripples = []
        self.tide = []
        self.arrivals = {}
        self.arrivals_by_hour = {}
        self.frame_times = deque(maxlen=120)

    def welcome(self):
        self.arrivals[time.time()] = doorway.photograph()
        hour = time.localtime().tm_hour
        self.arrivals_by_hour[hour] = self.arrivals_by_hour.get(hour, 0) + 1
        for _ in range(12):
            self.ripples.append(Ripple(random.randrange(WIDTH), random.randrange(HEIGHT)))
        self.ripples = self.ripples[-600:]

    def draw(self, screen):
        self.tide.append(doorway.water_level())
        points = []
        for x, level in enumerate(self.tide[-WIDTH:]):
            points.append((x, level))
        pygame.draw.lines(screen, "teal", False, points)
        for ripple in self.ripples:
            ripple.draw(screen)


def main():
    screen, clock = pygame.display.set_mode((WIDTH, HEIGHT)), pygame.time.Clock()
    lagoon, snapshots, frame = Lagoon(), [], 0
    while True:
        for event in pygame.event.get():
            if event.type == pygame.QUIT:
                return
            if event.type == pygame.KEYDOWN:
                lagoon.tide.clear()
        if doorway.new_visitor():
            lagoon.welcome()
        lagoon.draw(screen)
        frame += 1
        if frame % 1800 == 0:
            snapshots.append(screen.copy())
        pygame.display.flip()
        lagoon.frame_times.append(clock.tick(30))


if __name__ == "__main__":
    main()
